// Checks that the log and the pages hold nothing of which the index is unaware. Opening, commits,
// compacting and salvage ask these before they write over anything.
part of store

fn check_same_store(index: Index, header: Header?) {
  if header is some(found) and found.store_id != index.header.store_id {
    fail StoreError.different_stores
  }
}

// `open` goes by the index if the disk won't read the log's header. That log may be another store's
// or of a later generation, which a change would spoil, so this has to rule those out first.
pub fn Store.confirm_log(self) {
  header = match disk.attempt(() => @log.header()) {
    :answered(found) => found
    :refused(cause) => {
      if @index.chains.any(entry => @record_at(entry.head) is :answered(some(_))) { return }
      fail RefusedLog { cause }
    }
  }

  check_same_store(@index, header)
  if header is some(found) and found.generation > @index.header.generation {
    fail RefusedLog { cause: @turn.folder.error(@turn.log, :changed) }
  }
}

fn Store.has_page_ahead(self) -> Bool { @first_page_ahead(skips_refused: true) is not none }

// Looks for a page on disk that shows a commit which the index doesn't have. Unless it
// `skips_refused`, it fails at a page that the disk won't read.
pub fn Store.first_page_ahead(self, skips_refused: Bool) -> Loss? {
  claim if succeeds and not skips_refused { PageFile.read never failed }

  for number in 0..@pages.count() {
    bytes = match disk.attempt_or_fail(() => @pages.read(number)) {
      :answered(answer) => answer
      :refused(e) => if skips_refused { continue } else { fail e }
    }

    found = page.decode(bytes) else continue
    if @index.chains.get(found.number) is some(entry) and found.version <= entry.stamp.version {
      continue
    }

    return :ahead_of_log(found.number, found.version)
  }

  none
}
