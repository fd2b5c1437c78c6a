// Opens a store, and chooses the index to go by.
part of store

// What was found in the index's file. Unless it's usable, an empty index is filled from the log.
type SavedIndex =
  | usable      // It's sound, though it may lack the log's last commits.
  | superseded  // It's sound, but the log has been compacted since.
  | lost        // It's missing or damaged.
  | refused     // The disk wouldn't read it, so it may be any of those.

// What a store starts from. `header` is the log's own, if that was read and is sound.
data Start { header: Header?, index: Index, saved_index: SavedIndex }

pub fn open(path: Path) -> Store { open_in(store_folder.open(path)) }

pub fn open_in(take folder: StoreFolder) -> Store {
  turn = folder.wait_for_store()
  log = log_file.open(turn.folder, turn.log)
  header_read = disk.attempt_or_fail(() => log.header())
  index_read = disk.attempt_or_fail(() => read_index(turn))
  Start { header, index, saved_index } = choose_start(header_read, index_read)
  if header != index.header or log.size() < index.log_end { Operator.tell(:log_damaged) }

  pages = page_file.open(turn.folder, turn.pages)
  var store = Store { turn, pages, log, index }
  if store.has_log_tail() { store.recover(header, saved_index) }

  // An empty catalog answers without reading a page, so no read would find one that's ahead.
  if store.page_count() == 0 and store.has_page_ahead() { fail StoreError.index_and_log_lost }
  store
}

fn read_index(turn: Turn) -> Index? {
  saved = turn.folder.read(turn.index) catch io.Error { reason: :missing, .. } { return none }
  page_index.decode(saved)
}

fn choose_start(header_read: Attempt<Header?>, take index_read: Attempt<Index?>) -> Start {
  header = if header_read is :answered(found) { found } else { none }
  match take index_read {
    :answered(some(saved)) => {
      check_same_store(saved, header)
      if header is some(found) and found.generation > saved.header.generation {
        Start { header, index: Index(found), saved_index: :superseded }
      } else {
        Start { header, index: saved, saved_index: :usable }
      }
    }
    :answered(none) => {
      if header_read is :refused(_) { fail StoreError.refused_at_open }
      found = header else fail StoreError.index_and_log_lost
      Start { header, index: Index(found), saved_index: :lost }
    }
    :refused(_) => {
      found = header else fail StoreError.refused_at_open
      Start { header, index: Index(found), saved_index: :refused }
    }
  }
}
