// Writes pages that the log already has, and makes them durable.
//
// A failure here isn't the request's, so it's only reported. Nor does a crash before the sync lose
// anything, since a page that wasn't written is rebuilt when it's next read.
part of store

// When a read syncs a page that it repairs: at once, or in a sync that's shared with other repairs.
// Only `with_one_sync` gives out one that's shared.
pub type Syncing { is_shared: Bool }

pub const sync_at_once = Syncing { is_shared: false }

// Whether each page that has been written was then synced, or a failure was then reported.
pub spec fn are_pages_synced_or_reported() -> Bool {
  after PageFile.write(_, _, _) returned _ {
    (PageFile.sync returned _ and io.File.sync returned _)
      or any Operator.tell(event) returned _ { event is :write_deferred(_) }
  }
}

// Runs work that may repair many pages, and then syncs them all at once, even if it failed. Returns
// whether the sync succeeded.
//
// A claim here can't see what `work` writes, so each caller claims `are_pages_synced_or_reported`.
pub fn Store.with_one_sync<E>(edit self, work: fn(edit Store, Syncing) fails E) -> Bool {
  claim Store.sync_pages called

  work(edit self, Syncing { is_shared: true }) catch e {
    _ = @sync_pages()
    fail e
  }

  @sync_pages()
}

// Returns whether the page was written, and was synced too unless that's shared.
fn Store.write_back(self, rebuilt: Page, syncing: Syncing) -> Bool {
  claim syncing.is_shared or are_pages_synced_or_reported()

  @write_pages([rebuilt]) and (syncing.is_shared or @sync_pages())
}

// Returns whether all of them were written.
fn Store.write_pages(self, changed: [Page]) -> Bool {
  write_or_report(() => for each in changed { @pages.write(each.number, each.encode()) })
}

fn Store.sync_pages(self) -> Bool { write_or_report(() => @pages.sync()) }

// Returns whether the write succeeded.
fn write_or_report(write: fn() fails io.Error) -> Bool {
  write() catch e {
    Operator.tell(:write_deferred(e.unquoted()))
    return false
  }

  true
}
