// Writes pages that the log already has, and makes them durable.
part of store

spec fn are_pages_synced_or_reported() -> Bool {
  (any Operator.tell(event) returned _ { event is :write_deferred(_) })
    or after PageFile.write(_, _, _) returned _ { io.File.sync returned _ }
}

// This and `save_index` only write what the log already has, so their failure isn't the request's.
// It returns false then, and a page that wasn't written is rebuilt when it's next read.
fn Store.write_pages(self, changed: [Page], syncs: Bool) -> Bool {
  claim if syncs { are_pages_synced_or_reported() }

  {
    for each in changed { @pages.write(each.number, each.encode()) }
    if syncs { @pages.sync() }
    true
  } catch e {
    Operator.tell(:write_deferred(e.unquoted()))
    false
  }
}
