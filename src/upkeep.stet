// Work that no request needs, but which keeps the store small and every page rebuildable.
part of store

// The log is compacted at this many times the size of the pages, plus the slack.
const log_growth_factor = 3
const log_slack = 1 << 20

// Replaces the log with one that has just a fresh image of each page. It fails if a page is lost,
// since what's left of that page's chain is all that anyone could salvage.
pub fn Store.compact(edit self) {
  var index = Index(Header { ..@index.header, generation: @index.header.generation + 1 })
  var batch = Batch.for_new_log(index.header)
  io.save_with("{@folder}/log", add => {
    for number in 0..@page_count() {
      link = batch.add_record(chain.image_record(@read(number), none))
      if not index.add(link) { panic("a new index takes each page's image in turn") }
      add(batch.drain())
    }

    batch.end_commit()
    add(batch.drain())
  })

  // After a crash here, the saved index is a generation behind, and so `open` rebuilds it.
  index.log_end = batch.end
  @log = log_file.open("{@folder}/log")
  @index = index
  @save_index()
}

// If compacting fails, it's tried again at the next multiple of the budget, and not at each commit.
fn Store.compact_if_due(edit self, earlier_log_end: Size) {
  budget = log_growth_factor * Int(@page_count()) * page.size + log_slack
  if earlier_log_end / budget == @index.log_end / budget { return }
  @compact() catch e { Operator.tell(:compaction_deferred("{e}")) }
}
