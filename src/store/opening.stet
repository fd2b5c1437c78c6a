// Opens a store, and chooses the index to go by.
part of store

pub fn open(path: Path) -> Store { open_in(store_folder.open(path)) }

pub fn open_in(take folder: StoreFolder) -> Store {
  turn = folder.wait_for_turn()
  if not turn.has_store() { fail StoreError.not_a_store }
  log = log_file.open(turn.folder, turn.log)
  header_read = disk.attempt_or_fail(() => log.header())
  index_read = disk.attempt_or_fail(() => read_index(turn))
  is_index_refused = index_read is :refused(_)
  header = if header_read is :answered(found) { found } else { none }
  saved = if take index_read is :answered(found) { found } else { none }
  if saved is some(known) { check_same_store(known, header) }
  index = starting_index(saved, header) else {
    fail if header_read is :refused(_) or is_index_refused {
      StoreError.refused_at_open
    } else {
      StoreError.index_and_log_lost
    }
  }

  if header != index.header or log.size() < index.log_end { Operator.tell(:log_damaged) }

  pages = page_file.open(turn.folder, turn.pages)
  var store = Store { turn, pages, log, index }
  if store.log.size() > store.index.log_end {
    store.recover(header, had_index: saved is not none, is_index_refused)
  }

  // An empty catalog answers without reading a page, so no read would find one that's ahead.
  if store.page_count() == 0 and store.has_page_ahead() { fail StoreError.index_and_log_lost }
  store
}

fn read_index(turn: Turn) -> Index? {
  saved = turn.folder.read(turn.index) catch io.Error { reason: :missing, .. } { return none }
  page_index.decode(saved)
}

// The saved index stands unless the log is of a later generation. An empty one is then filled from
// the log.
fn starting_index(saved: Index?, header: Header?) -> Index? {
  found = header else return saved
  if saved is some(index) and index.header.generation >= found.generation {
    saved
  } else {
    Index(found)
  }
}
