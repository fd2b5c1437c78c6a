// Looks for damage before a request meets it, and keeps every page rebuildable.
part of store

// Counts of pages. One that's `reimaged` was sound or free, but its chain was broken. One that's
// `unwritten` is safe in the log, but couldn't be written to the file of pages. Of those and the
// `lost`, the `refused` are only so because the disk refused a read.
pub data Scrubbed {
  sound: Int = 0,
  repaired: Int = 0,
  reimaged: Int = 0,
  lost: Int = 0,
  unwritten: Int = 0,
  refused: Int = 0,
}

// Checks every page and every chain, and mends each from the other. Reading a sound page doesn't
// look at its chain, so this is what finds a quiet page's broken chain before it's needed.
pub fn Store.scrub(edit self) -> Scrubbed {
  claim are_pages_synced_or_reported()

  var counts = Scrubbed {}, reimaged = List<Page>()
  is_synced = @with_one_sync(
    (db, syncing) => for number in 0..db.page_count() {
      if db.scrub_page(number, syncing, edit counts) is some(image) { reimaged.push(image) }
    }
  )

  if not is_synced { counts.unwritten += replace(edit counts.repaired, 0) }

  for edit each in reimaged { each.version += 1 }
  images = reimaged.map(after => chain.image_record(after, @index.chains[after.number].head))
  if @save(images, reimaged) {
    counts.reimaged += reimaged.size
  } else {
    counts.unwritten += reimaged.size
  }

  // Damage that no chain runs through would still stop the index from being rebuilt.
  if counts.lost == 0 and not @is_log_whole() {
    @compact()
    Operator.tell(:log_replaced)
  }

  counts
}

// Counts the page, or else returns it because it needs a fresh image.
fn Store.scrub_page(self, number: PageNumber, syncing: Syncing, edit counts: Scrubbed) -> Page? {
  damage = match @check(number) {
    :damaged(found) => found
    :sound(current) => {
      if @chain_break(number) is some(broken) {
        Operator.tell(:chain_broken(broken))
        return current
      }

      counts.sound += 1
      return none
    }
  }

  is_written = (@repair(number, damage, syncing).is_written) catch loss {
    blank = @stand_in(number, loss) catch _ {
      Operator.tell(:lost(loss))
      counts.lost += 1
      if loss.is_refused() { counts.refused += 1 }
      return none
    }

    if damage is not :refused { return blank }
    Operator.tell(:refused_page_kept(number))
    false
  }

  if is_written { counts.repaired += 1 } else { counts.unwritten += 1 }
  if damage is :refused and not is_written { counts.refused += 1 }
  none
}

// Returns why the page couldn't be rebuilt, if it couldn't.
pub fn Store.chain_break(self, number: PageNumber) -> Break? {
  _ = @rebuild(number) catch broken { return broken }
  none
}

// Whether the page is neither sound nor can be rebuilt. It fails if the disk won't let it tell.
pub fn Store.is_lost(self, number: PageNumber) -> Bool {
  // No page is found lost on the word of a read that failed.
  claim if succeeds and result {
    PageFile.read never failed and LogFile.record_at never failed
  }

  :damaged(damage) = @check(number) else return false
  broken = @chain_break(number) else return false
  if Loss.broken_chain(damage, broken).is_refused() { fail StoreError.refused_in_salvage }
  true
}

fn Store.is_log_whole(self) -> Bool {
  is_whole = disk.attempt_or_fail(() => {
    end = @log.each_commit(@index.header, 0, _ => {})
    end == @index.log_end and @log.header() == @index.header
  })

  is_whole is :answered(true)
}
