// Brings a store back after a crash or the loss of its index.
//
// A commit syncs the log, then writes its pages, and then saves the index. So whole commits past
// the index's end are finished here, and a part of one was never acknowledged and is dropped.
part of store

// Whether the log goes on past all that the index accounts for.
fn Store.has_log_tail(self) -> Bool { @index.log_end < @log.size() }

fn Store.recover(edit self, header: Header?, saved_index: SavedIndex) {
  (commits, touched) = @catch_up()
  @check_recoverable(saved_index, commits)  // No file has been changed so far.
  if @has_log_tail() { @drop_log_tail(header) }

  // A commit's pages are written after its sync, so only they can show that it succeeded.
  if not touched.all(number => @check(number) is :sound(_)) { @rewrite_log() }
  @log.sync()
  if saved_index is not :usable {
    Operator.tell(:index_rebuilt)
  } else if commits > 0 {
    Operator.tell(:index_caught_up(commits))
  }

  @repair_all(touched)
  @save_index()
}

// Repairs those of these pages that need it, and reports any that are lost.
fn Store.repair_all(edit self, numbers: Set<PageNumber>) {
  claim are_pages_synced_or_reported()

  _ = @with_one_sync((db, syncing) => {
    for number in numbers {
      _ = db.read(number, syncing) catch loss { Operator.tell(:lost(loss)) }
    }
  })
}

// Fails if the index may still lack saved work, now that it has caught up with this many commits.
fn Store.check_recoverable(self, saved_index: SavedIndex, commits: Int) {
  // An index that won't read may be sound, and the log outdated or another store's.
  if saved_index is :refused and (@has_log_tail() or not @matches_pages()) {
    fail StoreError.refused_at_open
  }

  if @may_lack_saved_commit(saved_index, commits) { fail StoreError.index_and_log_lost }
}

// Damage in the log can look like an unfinished commit, but dropping it would lose saved work.
fn Store.may_lack_saved_commit(self, saved_index: SavedIndex, commits: Int) -> Bool {
  (has_tail, is_rebuilt) = (@has_log_tail(), saved_index is not :usable)

  // Only a saved index could show that the tail was never acknowledged.
  if has_tail and saved_index is :lost | :refused { return true }

  // A page is only written once its commit is saved.
  if (has_tail or is_rebuilt) and @has_page_ahead() { return true }

  // A compacted log is saved together with its first commit.
  if is_rebuilt and @index.header.generation > 1 and commits == 0 { return true }

  // Each commit is finished before the next one begins.
  has_tail and @log.has_commit_from(@index.header, @index.log_end)
}

// The tail is an unfinished commit, unless the log's `header` shows that all of it is outdated.
fn Store.drop_log_tail(edit self, header: Header?) {
  @confirm_log()
  @log.cut_to(@index.log_end)
  is_outdated_log = header is some(found) and found.generation < @index.header.generation
  if not is_outdated_log { Operator.tell(:dropped_unfinished_commit) }
}

// Bytes whose sync has failed still read back, but no later sync saves them. Only a copy does. If
// the disk is too full or too damaged for one, the catalog stays online without it.
fn Store.rewrite_log(edit self) {
  @turn.folder.copy_file(@turn.log, @turn.log) catch e {
    Operator.tell(:log_not_rewritten(e.unquoted()))
    return
  }

  @log = log_file.open(@turn.folder, @turn.log)
}

// Adds the log's later commits to the index. Returns how many there were, and their pages.
fn Store.catch_up(edit self) -> (Int, Set<PageNumber>) {
  var commits = 0, touched = Set<PageNumber>(), all_follow = true
  (header, start) = (@index.header, @index.log_end)
  @index.log_end = @log.each_commit(header, start, links => {
    commits += 1
    for link in links {
      if not @index.add(link) { all_follow = false }
      touched.add(link.record.stamp.number)
    }
  })

  if not all_follow { fail StoreError.index_and_log_lost }
  (commits, touched)
}

// Whether the file of pages has just what the index expects.
fn Store.matches_pages(self) -> Bool {
  for number in 0..@page_count() {
    if @check(number) is :damaged(_) { return false }
  }

  @pages.count() == @page_count()
}
