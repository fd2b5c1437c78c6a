// Work that no request needs, but which keeps the store small and every page rebuildable.
part of store

// The log is compacted at this many times the size of the pages, plus the slack.
const log_growth_factor = 3
const log_slack = 1 << 20

// Replaces the log with one that has just a fresh image of each page. It fails if data is lost,
// since what's left of that page's chain is all that anyone could salvage.
pub fn Store.compact(edit self) {
  // The old chains are gone afterwards, so each image has to be of the page that the index expects.
  claim before Batch.add_record(_, record) {
    record.step is :image(content)
      and Page { number: record.stamp.number, version: record.stamp.version, content }.stamp()
        == (old @index).chains[record.stamp.number].stamp
  }

  @confirm_log()
  var index = Index(Header { ..@index.header, generation: @index.header.generation + 1 })
  var batch = Batch.for_new_log(index.header)
  _ = @with_one_sync(db => db.turn.folder.save_with(db.turn.log, add => {
    for number in 0..db.page_count() {
      current = db.read(number) catch loss { db.stand_in(number, loss) }
      link = batch.add_record(chain.image_record(current, none))
      if not index.add(link) { panic("a new index takes each page's image in turn") }
      add(batch.drain())
    }

    batch.end_commit()
    add(batch.drain())
  }))

  // After a crash here, the saved index is a generation behind, and so `open` rebuilds it.
  index.log_end = batch.end
  @log = log_file.open(@turn.folder, @turn.log)
  @index = index
  @save_index()
}

// A free page is known from the index alone. For any other, this fails with the loss.
fn Store.stand_in(self, number: PageNumber, loss: Loss) -> Page fails Loss {
  stamp = @index.chains[number].stamp
  blank = Page { number, version: stamp.version, content: [] }
  :broken_chain(_, broken) = loss else fail loss
  if blank.stamp() != stamp { fail loss }
  Operator.tell(:free_page_reimaged(broken))
  blank
}

// If compacting fails, it's tried again at the next multiple of the budget, and not at each commit.
fn Store.compact_if_due(edit self, earlier_log_end: Size) {
  budget = log_growth_factor * Int(@page_count()) * page.size + log_slack
  if earlier_log_end / budget == @index.log_end / budget { return }
  @compact() catch e { Operator.tell(:compaction_deferred("{e}")) }
}

// Counts of pages. One that's `reimaged` was sound or free, but its chain was broken. One that's
// `unwritten` is safe in the log, but couldn't be written to the file of pages. Of those and the
// `lost`, the `refused` are only so because the disk refused a read.
pub data Scrubbed {
  sound: Int = 0,
  repaired: Int = 0,
  reimaged: Int = 0,
  lost: Int = 0,
  unwritten: Int = 0,
  refused: Int = 0,
}

// Checks every page and every chain, and mends each from the other. Reading a sound page doesn't
// look at its chain, so this is what finds a quiet page's broken chain before it's needed.
pub fn Store.scrub(edit self) -> Scrubbed {
  var counts = Scrubbed {}, reimaged = List<Page>()
  is_synced = @with_one_sync(
    db => for number in 0..db.page_count() {
      if db.scrub_page(number, edit counts) is some(image) { reimaged.push(image) }
    }
  )

  if not is_synced { counts.unwritten += replace(edit counts.repaired, 0) }

  for edit each in reimaged { each.version += 1 }
  images = reimaged.map(after => chain.image_record(after, @index.chains[after.number].head))
  if @save(images, reimaged) {
    counts.reimaged += reimaged.size
  } else {
    counts.unwritten += reimaged.size
  }

  // Damage that no chain runs through would still stop the index from being rebuilt.
  if counts.lost == 0 and not @is_log_whole() {
    @compact()
    Operator.tell(:log_replaced)
  }

  counts
}

// Counts the page, or else returns it because it needs a fresh image.
fn Store.scrub_page(self, number: PageNumber, edit counts: Scrubbed) -> Page? {
  damage = match @check(number) {
    :damaged(found) => found
    :sound(current) => {
      if @chain_break(number) is some(broken) {
        Operator.tell(:chain_broken(broken))
        return current
      }

      counts.sound += 1
      return none
    }
  }

  is_written = (@repair(number, damage).is_written) catch loss {
    blank = @stand_in(number, loss) catch _ {
      Operator.tell(:lost(loss))
      counts.lost += 1
      if loss.is_refused() { counts.refused += 1 }
      return none
    }

    if damage is not :refused { return blank }
    Operator.tell(:refused_page_kept(number))
    false
  }

  if is_written { counts.repaired += 1 } else { counts.unwritten += 1 }
  if damage is :refused and not is_written { counts.refused += 1 }
  none
}

// Returns why the page couldn't be rebuilt, if it couldn't.
pub fn Store.chain_break(self, number: PageNumber) -> Break? {
  _ = @rebuild(number) catch broken { return broken }
  none
}

// Whether the page is neither sound nor can be rebuilt. It fails if the disk won't let it tell.
pub fn Store.is_lost(self, number: PageNumber) -> Bool {
  // No page is found lost on the word of a read that failed.
  claim if succeeds and result {
    PageFile.read never failed and LogFile.record_at never failed
  }

  :damaged(damage) = @check(number) else return false
  broken = @chain_break(number) else return false
  if Loss.broken_chain(damage, broken).is_refused() { fail StoreError.refused_in_salvage }
  true
}

fn Store.is_log_whole(self) -> Bool {
  is_whole = disk.attempt_or_fail(() => {
    end = @log.each_commit(@index.header, 0, _ => {})
    end == @index.log_end and @log.header() == @index.header
  })

  is_whole is :answered(true)
}
