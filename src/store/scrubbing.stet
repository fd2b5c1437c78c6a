// Looks for damage before a request meets it, and keeps every page rebuildable.
part of store

// Counts of pages. One that's `reimaged` was sound or free, but its chain was broken. One that's
// `unwritten` is safe in the log, but couldn't be written to the file of pages. Of those and the
// `lost`, the `refused` are only so because the disk refused a read.
pub data Scrubbed {
  sound: Int = 0,
  repaired: Int = 0,
  reimaged: Int = 0,
  lost: Int = 0,
  unwritten: Int = 0,
  refused: Int = 0,
}

// What a scrub found at one page.
type Finding =
  | sound
  | written_back       // It was rebuilt and written, and awaits the shared sync.
  | needs_image(Page)  // It's sound or free, but its chain is broken.
  | unwritten(Damage)  // No data is lost, but it couldn't or mustn't be written.
  | lost(Loss)

// Checks every page and every chain, and mends each from the other. Reading a sound page doesn't
// look at its chain, so this is what finds a quiet page's broken chain before it's needed.
pub fn Store.scrub(edit self) -> Scrubbed {
  claim are_pages_synced_or_reported()

  var findings = List<Finding>()
  are_repairs_synced = @with_one_sync((db, syncing) => {
    for number in 0..db.page_count() { findings.push(db.scrub_page(number, syncing)) }
  })

  are_images_written = @save_fresh_images(findings)
  counts = tally(findings, are_repairs_synced, are_images_written)

  // Damage that no chain runs through would still stop the index from being rebuilt.
  if counts.lost == 0 and not @is_log_whole() {
    @compact()
    Operator.tell(:log_replaced)
  }

  counts
}

fn Store.scrub_page(self, number: PageNumber, syncing: Syncing) -> Finding {
  match @check(number) {
    :sound(current) => {
      broken = @chain_break(number) else return :sound
      Operator.tell(:chain_broken(broken))
      :needs_image(current)
    }
    :damaged(damage) => {
      repaired = @repair(number, damage, syncing) catch loss {
        return @scrub_beyond_repair(number, damage, loss)
      }

      if repaired.is_written { :written_back } else { :unwritten(damage) }
    }
  }
}

// A page that can't be rebuilt is lost, unless it's free.
fn Store.scrub_beyond_repair(self, number: PageNumber, damage: Damage, loss: Loss) -> Finding {
  blank = @stand_in(number, loss) catch Loss(_) {
    Operator.tell(:lost(loss))
    return :lost(loss)
  }

  if damage is not :refused { return :needs_image(blank) }
  Operator.tell(:refused_page_kept(number))
  :unwritten(damage)
}

// Gives each page that needs it a fresh image, in one commit. Returns whether they were written to
// the file of pages too.
fn Store.save_fresh_images(edit self, findings: [Finding]) -> Bool {
  reimaged = findings.filter_map(finding => {
    :needs_image(current) = finding else return none
    Page { ..current, version: current.version + 1 }
  })

  images = reimaged.map(after => chain.image_record(after, @index.chains[after.number].head))
  @save(images, reimaged)
}

// A page counts as mended only once that's durable.
fn tally(findings: [Finding], are_repairs_synced: Bool, are_images_written: Bool) -> Scrubbed {
  var counts = Scrubbed {}
  for finding in findings {
    match finding {
      :sound => counts.sound += 1
      :written_back if are_repairs_synced => counts.repaired += 1
      :needs_image(_) if are_images_written => counts.reimaged += 1
      :written_back | :needs_image(_) => counts.unwritten += 1
      :unwritten(damage) => {
        counts.unwritten += 1
        if damage is :refused { counts.refused += 1 }
      }
      :lost(loss) => {
        counts.lost += 1
        if loss.is_refused() { counts.refused += 1 }
      }
    }
  }

  counts
}

// Returns why the page couldn't be rebuilt, if it couldn't.
pub fn Store.chain_break(self, number: PageNumber) -> Break? {
  _ = @rebuild(number) catch broken { return broken }
  none
}

// Whether the page is neither sound nor can be rebuilt. It fails if the disk won't let it tell.
pub fn Store.is_lost(self, number: PageNumber) -> Bool {
  // No page is found lost on the word of a read that failed.
  claim if succeeds and result {
    PageFile.read never failed and LogFile.record_at never failed
  }

  :damaged(damage) = @check(number) else return false
  broken = @chain_break(number) else return false
  if Loss.broken_chain(damage, broken).is_refused() { fail StoreError.refused_in_salvage }
  true
}

fn Store.is_log_whole(self) -> Bool {
  is_whole = disk.attempt_or_fail(() => {
    end = @log.each_commit(@index.header, 0, _ => {})
    end == @index.log_end and @log.header() == @index.header
  })

  is_whole is :answered(true)
}
