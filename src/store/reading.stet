// Reads pages, and repairs each one that fails its check while the request waits.
part of store

// The page's bytes as they are on disk.
fn Store.page_at(self, number: PageNumber) -> Attempt<List<u8>> {
  disk.attempt(() => @pages.read(number))
}

pub fn Store.record_at(self, position: Size) -> Fetched {
  disk.attempt(() => @log.record_at(@index.header, position))
}

// Checks the page as it is on disk, and repairs nothing.
pub fn Store.check(self, number: PageNumber) -> Verdict {
  claim PageFile.read(_, number) called
  claim every PageFile.read(_, _) returned bytes {
    result == page.check(bytes, @index.chains[number].stamp)
  }

  claim not PageFile.read failed _ or result == :damaged(:refused)

  :answered(bytes) = @page_at(number) else return :damaged(:refused)
  page.check(bytes, @index.chains[number].stamp)
}

// Whether each of these links that has been read from the log so far came back as it was written.
spec fn Store.has_intact(self, links: [Link]) -> Bool {
  LogFile.record_at never failed
    and every LogFile.record_at(_, header, position) returned found {
      header != @index.header
        or every link in links { link.position != position or found == link.record }
    }
}

// Returns the page's newest version, which is first rebuilt if it fails its check.
pub fn Store.read(self, number: PageNumber, syncing: Syncing = sync_at_once) -> Page fails Loss {
  claim if succeeds {
    result.number == number and result.version == @index.chains[number].stamp.version
  }

  // The stamp has the checksum of all of the page's bytes, so this rules out a damaged one.
  claim if succeeds { result.stamp() == @index.chains[number].stamp }

  // Either a sound page or an intact chain is enough, whatever has happened to any other page.
  claim every Store.check(_, _) returned verdict { verdict is :damaged(_) or succeeds }
  claim every past: Past {
    if @index.chains[number].describes(past) and @has_intact(past.links) {
      succeeds or Store.check returned :damaged(:ahead(_))
    }
  }

  // It reads just this page, and at most an image and a full chain of changes.
  claim before PageFile.read(_, wanted) { wanted == number }
  claim LogFile.record_at.calls.size <= @index.header.chain_limit + 1

  claim syncing.is_shared or are_pages_synced_or_reported()

  // No damage is passed over in silence.
  claim fails
    or Store.check returned :sound(_)
    or any Operator.tell(event) returned _ {
      event is :repaired(repair) and repair.number == number
    }

  match @check(number) {
    :sound(found) => found
    :damaged(damage) => @repair(number, damage, syncing).rebuilt
  }
}

data Repaired { rebuilt: Page, is_written: Bool }

fn Store.repair(self, number: PageNumber, damage: Damage, syncing: Syncing) -> Repaired fails Loss {
  claim if succeeds {
    any Operator.tell(event) returned _ { event is :repaired(repair) and repair.number == number }
  }

  claim if fails { PageFile.write never called }

  // A page that the disk won't read may be ahead. Just such a page is left as it is.
  claim if succeeds {
    PageFile.write called or Store.check returned :damaged(:refused)
  }

  claim before PageFile.write(_, _, _) { damage is not :refused or PageFile.read returned _ }

  // What goes back on disk is the lost page, byte for byte.
  claim before PageFile.write(_, at, bytes) {
    at == number and every past: Past {
      if @index.chains[number].describes(past) and @has_intact(past.links) {
        bytes == past.newest.encode()
      }
    }
  }

  if damage is :ahead(found) { fail Loss.ahead_of_log(number, found) }
  rebuilt = @rebuild(number) catch broken { fail Loss.broken_chain(damage, broken) }
  may_write = damage is not :refused or @reads_on_retry(number)
  changes = @index.chains[number].length
  Operator.tell(:repaired(Repair { number, damage, version: rebuilt.version, changes }))
  if not may_write { Operator.tell(:refused_page_kept(number)) }
  is_written = may_write and @write_back(rebuilt, syncing)
  Repaired { rebuilt, is_written }
}

// Whether a page that was refused can be read now, as it will if the disk only faltered, since its
// chain has just been read. It fails if the page turns out to be ahead.
fn Store.reads_on_retry(self, number: PageNumber) -> Bool fails Loss {
  match @check(number) {
    :damaged(:ahead(found)) => fail Loss.ahead_of_log(number, found)
    :damaged(:refused) => false
    else => true
  }
}

// Rebuilds the page from the log, and writes nothing.
pub fn Store.rebuild(self, number: PageNumber) -> Page fails Break {
  claim every past: Past {
    if @index.chains[number].describes(past) and @has_intact(past.links) {
      succeeds and result == past.newest
    }
  }

  rebuilt = @index.chains[number].rebuild(position => @record_at(position))
  prove every past: Past {
    if @has_intact(past.links) { chain.are_intact(past.links) }
  }

  rebuilt
}

// Returns the page's last image and the changes since. Nothing is given up on its word, so it
// reports a refused record as it does a missing one.
pub fn Store.links(self, number: PageNumber) -> List<Link> fails Break {
  @index.chains[number].follow(position => @record_at(position)) catch broken {
    fail if broken.cause is :refused { Break { ..broken, cause: :no_record } } else { broken }
  }
}
