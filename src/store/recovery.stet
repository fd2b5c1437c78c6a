// Brings a store back after a crash or the loss of its index.
//
// A commit syncs the log, then writes its pages, and then saves the index. So whole commits past
// the index's end are finished here, and a part of one was never acknowledged and is dropped.
part of store

fn Store.recover(edit self, header: Header?, had_index: Bool, is_index_refused: Bool) {
  is_rebuild = @index.log_end == 0
  (commits, touched) = @catch_up()
  has_tail = @index.log_end < @log.size()

  // An index that won't read may be sound, and the log outdated or another store's.
  if is_index_refused and (has_tail or not @matches_pages()) { fail StoreError.refused_at_open }

  // Damage in the log can look like an unfinished commit, but dropping it would lose saved work.
  if has_tail and not had_index { fail StoreError.index_and_log_lost }
  if (has_tail or is_rebuild) and @has_page_ahead() { fail StoreError.index_and_log_lost }

  // A compacted log is saved with its first commit, and any other is finished before the next.
  generation = @index.header.generation
  if is_rebuild and generation > 1 and commits == 0 { fail StoreError.index_and_log_lost }
  if has_tail and @log.has_commit_from(@index.header, @index.log_end) {
    fail StoreError.index_and_log_lost
  }

  if has_tail {
    @confirm_log()
    @log.cut_to(@index.log_end)
    is_outdated_log = header is some(found) and found.generation < generation
    if not is_outdated_log { Operator.tell(:dropped_unfinished_commit) }
  }

  // A commit's pages are written after its sync, so only they can show that it succeeded.
  if not touched.all(number => @check(number) is :sound(_)) { @rewrite_log() }
  @log.sync()
  if is_rebuild {
    Operator.tell(:index_rebuilt)
  } else if commits > 0 {
    Operator.tell(:index_caught_up(commits))
  }

  _ = @with_one_sync(
    db => for number in touched {
      _ = db.read(number) catch loss { Operator.tell(:lost(loss)) }
    }
  )

  @save_index()
}

// Bytes whose sync has failed still read back, but no later sync saves them. Only a copy does. If
// the disk is too full or too damaged for one, the catalog stays online without it.
fn Store.rewrite_log(edit self) {
  @turn.folder.copy_file(@turn.log, @turn.log) catch e {
    Operator.tell(:log_not_rewritten(e.unquoted()))
    return
  }

  @log = log_file.open(@turn.folder, @turn.log)
}

// Adds the log's later commits to the index. Returns how many there were, and their pages.
fn Store.catch_up(edit self) -> (Int, Set<PageNumber>) {
  var commits = 0, touched = Set<PageNumber>(), all_follow = true
  (header, start) = (@index.header, @index.log_end)
  @index.log_end = @log.each_commit(header, start, links => {
    commits += 1
    for link in links {
      if not @index.add(link) { all_follow = false }
      touched.add(link.record.stamp.number)
    }
  })

  if not all_follow { fail StoreError.index_and_log_lost }
  (commits, touched)
}

// Whether the file of pages has just what the index expects.
fn Store.matches_pages(self) -> Bool {
  for number in 0..@page_count() {
    if @check(number) is :damaged(_) { return false }
  }

  @pages.count() == @page_count()
}
