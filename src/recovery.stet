// Opens a store, and brings it back after a crash or the loss of its index.
//
// A commit syncs the log, then writes its pages, and then saves the index. So whole commits past
// the index's end are finished here, and a part of one was never acknowledged and is dropped.
part of store

pub fn open(path: Path) -> Store { open_in(store_folder.open(path)) }

pub fn open_in(take folder: StoreFolder) -> Store {
  turn = folder.wait_for_turn()
  if not turn.has_store() { fail StoreError.not_a_store }
  log = log_file.open(turn.folder, turn.log)
  header_read = disk.attempt_or_fail(() => log.header())
  index_read = disk.attempt_or_fail(() => read_index(turn))
  is_index_refused = index_read is :refused(_)
  header = if header_read is :answered(found) { found } else { none }
  saved = if take index_read is :answered(found) { found } else { none }
  if saved is some(known) { check_same_store(known, header) }
  index = starting_index(saved, header) else {
    fail if header_read is :refused(_) or is_index_refused {
      StoreError.refused_at_open
    } else {
      StoreError.index_and_log_lost
    }
  }

  if header != index.header or log.size() < index.log_end { Operator.tell(:log_damaged) }

  pages = page_file.open(turn.folder, turn.pages)
  var store = Store { turn, pages, log, index }
  if store.log.size() > store.index.log_end {
    store.recover(header, had_index: saved is not none, is_index_refused)
  }

  // An empty catalog answers without reading a page, so no read would find one that's ahead.
  if store.page_count() == 0 and store.has_page_ahead() { fail StoreError.index_and_log_lost }
  store
}

fn read_index(turn: Turn) -> Index? {
  saved = turn.folder.read(turn.index) catch io.Error { reason: :missing, .. } { return none }
  page_index.decode(saved)
}

fn check_same_store(index: Index, header: Header?) {
  if header is some(found) and found.store_id != index.header.store_id {
    fail StoreError.different_stores
  }
}

// The saved index stands unless the log is of a later generation. An empty one is then filled from
// the log.
fn starting_index(saved: Index?, header: Header?) -> Index? {
  found = header else return saved
  if saved is some(index) and index.header.generation >= found.generation {
    saved
  } else {
    Index(found)
  }
}

// `open` goes by the index if the disk won't read the log's header. That log may be another store's
// or of a later generation, which a change would spoil, so this has to rule those out first.
pub fn Store.confirm_log(self) {
  header = match disk.attempt(() => @log.header()) {
    :answered(found) => found
    :refused(cause) => {
      if @index.chains.any(entry => @record_at(entry.head) is :answered(some(_))) { return }
      fail RefusedLog { cause }
    }
  }

  check_same_store(@index, header)
  if header is some(found) and found.generation > @index.header.generation {
    fail RefusedLog { cause: @turn.folder.error(@turn.log, :changed) }
  }
}

fn Store.recover(edit self, header: Header?, had_index: Bool, is_index_refused: Bool) {
  is_rebuild = @index.log_end == 0
  (commits, touched) = @catch_up()
  has_tail = @index.log_end < @log.size()

  // An index that won't read may be sound, and the log outdated or another store's.
  if is_index_refused and (has_tail or not @matches_pages()) { fail StoreError.refused_at_open }

  // Damage in the log can look like an unfinished commit, but dropping it would lose saved work.
  if has_tail and not had_index { fail StoreError.index_and_log_lost }
  if (has_tail or is_rebuild) and @has_page_ahead() { fail StoreError.index_and_log_lost }

  // A compacted log is saved with its first commit, and any other is finished before the next.
  generation = @index.header.generation
  if is_rebuild and generation > 1 and commits == 0 { fail StoreError.index_and_log_lost }
  if has_tail and @log.has_commit_from(@index.header, @index.log_end) {
    fail StoreError.index_and_log_lost
  }

  if has_tail {
    @confirm_log()
    @log.cut_to(@index.log_end)
    is_outdated_log = header is some(found) and found.generation < generation
    if not is_outdated_log { Operator.tell(:dropped_unfinished_commit) }
  }

  // A commit's pages are written after its sync, so only they can show that it succeeded.
  if not touched.all(number => @check(number) is :sound(_)) { @rewrite_log() }
  @log.sync()
  if is_rebuild {
    Operator.tell(:index_rebuilt)
  } else if commits > 0 {
    Operator.tell(:index_caught_up(commits))
  }

  _ = @with_one_sync(
    db => for number in touched {
      _ = db.read(number) catch loss { Operator.tell(:lost(loss)) }
    }
  )

  @save_index()
}

// Bytes whose sync has failed still read back, but no later sync saves them. Only a copy does. If
// the disk is too full or too damaged for one, the catalog stays online without it.
fn Store.rewrite_log(edit self) {
  @turn.folder.copy_file(@turn.log, @turn.log) catch e {
    Operator.tell(:log_not_rewritten(e.unquoted()))
    return
  }

  @log = log_file.open(@turn.folder, @turn.log)
}

// Adds the log's later commits to the index. Returns how many there were, and their pages.
fn Store.catch_up(edit self) -> (Int, Set<PageNumber>) {
  var commits = 0, touched = Set<PageNumber>(), all_follow = true
  (header, start) = (@index.header, @index.log_end)
  @index.log_end = @log.each_commit(header, start, links => {
    commits += 1
    for link in links {
      if not @index.add(link) { all_follow = false }
      touched.add(link.record.stamp.number)
    }
  })

  if not all_follow { fail StoreError.index_and_log_lost }
  (commits, touched)
}

// Whether the file of pages has just what the index expects.
fn Store.matches_pages(self) -> Bool {
  for number in 0..@page_count() {
    if @check(number) is :damaged(_) { return false }
  }

  @pages.count() == @page_count()
}

fn Store.has_page_ahead(self) -> Bool { @first_page_ahead(skips_refused: true) is not none }

// Looks for a page on disk that shows a commit which the index doesn't have.
pub fn Store.first_page_ahead(self, skips_refused: Bool) -> Loss? {
  claim if succeeds and not skips_refused { PageFile.read never failed }

  for number in 0..@pages.count() {
    bytes = match disk.attempt_or_fail(() => @pages.read(number)) {
      :answered(answer) => answer
      :refused(e) => if skips_refused { continue } else { fail e }
    }

    found = page.decode(bytes) else continue
    if @index.chains.get(found.number) is some(entry) and found.version <= entry.stamp.version {
      continue
    }

    return :ahead_of_log(found.number, found.version)
  }

  none
}
