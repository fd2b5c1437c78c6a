// Keeps the log small.
part of store

// The log is compacted at this many times the size of the pages, plus the slack.
const log_growth_factor = 3
const log_slack = 1 << 20

// Replaces the log with one that has just a fresh image of each page. It fails if data is lost,
// since what's left of that page's chain is all that anyone could salvage.
pub fn Store.compact(edit self) {
  // The old chains are gone afterwards, so each image has to be of the page that the index expects.
  claim before Batch.add_record(_, record) {
    record.step is :image(content)
      and Page { number: record.stamp.number, version: record.stamp.version, content }.stamp()
        == (old @index).chains[record.stamp.number].stamp
  }

  claim are_pages_synced_or_reported()

  @confirm_log()
  var index = Index(Header { ..@index.header, generation: @index.header.generation + 1 })
  var batch = Batch.for_new_log(index.header)
  _ = @with_one_sync((db, syncing) => db.turn.folder.save_with(db.turn.log, add => {
    for number in 0..db.page_count() {
      current = db.read(number, syncing) catch loss { db.stand_in(number, loss) }
      link = batch.add_record(chain.image_record(current, none))
      if not index.add(link) { panic("a new index takes each page's image in turn") }
      add(batch.drain())
    }

    batch.end_commit()
    add(batch.drain())
  }))

  // After a crash here, the saved index is a generation behind, and so `open` rebuilds it.
  index.log_end = batch.end
  @log = log_file.open(@turn.folder, @turn.log)
  @index = index
  @save_index()
}

// A free page is known from the index alone. For any other, this fails with the loss.
fn Store.stand_in(self, number: PageNumber, loss: Loss) -> Page fails Loss {
  stamp = @index.chains[number].stamp
  blank = Page { number, version: stamp.version, content: [] }
  :broken_chain(_, broken) = loss else fail loss
  if blank.stamp() != stamp { fail loss }
  Operator.tell(:free_page_reimaged(broken))
  blank
}

// If compacting fails, it's tried again at the next multiple of the budget, and not at each commit.
fn Store.compact_if_due(edit self, earlier_log_end: Size) {
  budget = log_growth_factor * Int(@page_count()) * page.size + log_slack
  if earlier_log_end / budget == @index.log_end / budget { return }
  @compact() catch e { Operator.tell(:compaction_deferred("{e}")) }
}
