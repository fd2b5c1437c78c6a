// A store of numbered pages, which checks each one that it reads, and rebuilds one that fails.
// It's a folder with three files: pages, log and index.
part recovery, upkeep

import io
import ./chain { Break, Chain, Fetched, Limit, Link, Past, Record }
import ./disk { Attempt }
import ./events { Loss, Operator, Repair }
import ./log_file { Batch, Header, LogFile }
import ./page { Content, Damage, Page, PageNumber, Verdict }
import ./page_file { PageFile }
import ./page_index { Index }
import ./store_folder { StoreFolder, Turn }

// Why a command couldn't use the store at all.
pub table StoreError | message: Str {
  already_exists     | "there's already a store there"
  not_a_store        | "there's no store there"
  different_stores   | "the log and the index are from different stores"
  index_and_log_lost | "the index is damaged or outdated, and the log is too damaged to rebuild it"
  refused_at_open    | "the disk wouldn't read the index or the log's header, so the store can't open"
  refused_in_salvage | "the disk wouldn't read, so nothing was given up"
}

// A folder has no store, but has something else under these of a store's names.
pub data InTheWay { names: List<Text> }

pub InTheWay is Shown {
  fn text(self) -> Text {
    listed = @names.map(name => "'{name}'").join(" and ")
    "{listed} {if @names.size == 1 { "is" } else { "are" }} in the way of a new store"
  }
}

// The log wasn't changed, since the disk wouldn't read enough of it to show whose it is.
pub data RefusedLog { cause: io.Error }

pub RefusedLog is Shown {
  fn text(self) -> Text { @cause.unquoted() }
}

// Other runs wait until it's dropped.
pub type Store {
  pub readonly turn: Turn,
  pub readonly pages: PageFile,
  log: LogFile,
  pub readonly index: Index,
  defers_syncs: Bool = false,  // It's set only within `with_one_sync`.
}

pub fn create(path: Path, chain_limit: Limit) {
  turn = store_folder.open_or_create(path).wait_for_turn()
  if turn.has_store() { fail StoreError.already_exists }
  taken = turn.names_taken()
  if not taken.is_empty() { fail InTheWay { names: taken } }

  store_id = Random.bytes(8).load_le64(0)
  var index = Index(Header { generation: 1, chain_limit, store_id })
  var batch = Batch.for_new_log(index.header)
  index.log_end = batch.end
  turn.folder.save(turn.log, batch.drain())
  turn.folder.save(turn.index, index.encode())
}

pub fn Store.page_count(self) -> u32 { u32(@index.chains.size) }

pub fn Store.is_empty_page(self, number: PageNumber) -> Bool {
  @index.chains[number].stamp.content_size == 0
}

// The page's bytes as they are on disk.
fn Store.page_at(self, number: PageNumber) -> Attempt<List<u8>> {
  disk.attempt(() => @pages.read(number))
}

pub fn Store.record_at(self, position: Size) -> Fetched {
  disk.attempt(() => @log.record_at(@index.header, position))
}

// Checks the page as it is on disk, and repairs nothing.
pub fn Store.check(self, number: PageNumber) -> Verdict {
  claim PageFile.read(_, number) called
  claim every PageFile.read(_, _) returned bytes {
    result == page.check(bytes, @index.chains[number].stamp)
  }

  claim not PageFile.read failed _ or result == :damaged(:refused)

  :answered(bytes) = @page_at(number) else return :damaged(:refused)
  page.check(bytes, @index.chains[number].stamp)
}

// Whether each of these links that has been read from the log so far came back as it was written.
spec fn Store.has_intact(self, links: [Link]) -> Bool {
  LogFile.record_at never failed
    and every LogFile.record_at(_, header, position) returned found {
      header != @index.header
        or every link in links { link.position != position or found == link.record }
    }
}

// Returns the page's newest version, which is first rebuilt if it fails its check.
pub fn Store.read(self, number: PageNumber) -> Page fails Loss {
  claim if succeeds {
    result.number == number and result.version == @index.chains[number].stamp.version
  }

  // The stamp has the checksum of all of the page's bytes, so this rules out a damaged one.
  claim if succeeds { result.stamp() == @index.chains[number].stamp }

  // Either a sound page or an intact chain is enough, whatever has happened to any other page.
  claim every Store.check(_, _) returned verdict { verdict is :damaged(_) or succeeds }
  claim every past: Past {
    if @index.chains[number].describes(past) and @has_intact(past.links) {
      succeeds or Store.check returned :damaged(:ahead(_))
    }
  }

  // It reads just this page, and at most an image and a full chain of changes.
  claim before PageFile.read(_, wanted) { wanted == number }
  claim LogFile.record_at.calls.size <= @index.header.chain_limit + 1

  claim @defers_syncs or are_pages_synced_or_reported()

  // No damage is passed over in silence.
  claim fails
    or Store.check returned :sound(_)
    or any Operator.tell(event) returned _ {
      event is :repaired(repair) and repair.number == number
    }

  match @check(number) {
    :sound(found) => found
    :damaged(damage) => @repair(number, damage).rebuilt
  }
}

data Repaired { rebuilt: Page, is_written: Bool }

fn Store.repair(self, number: PageNumber, damage: Damage) -> Repaired fails Loss {
  claim if succeeds {
    any Operator.tell(event) returned _ { event is :repaired(repair) and repair.number == number }
  }

  claim if fails { PageFile.write never called }

  // A page that the disk won't read may be ahead. Just such a page is left as it is.
  claim if succeeds {
    PageFile.write called or Store.check returned :damaged(:refused)
  }

  claim before PageFile.write(_, _, _) { damage is not :refused or PageFile.read returned _ }

  // What goes back on disk is the lost page, byte for byte.
  claim before PageFile.write(_, at, bytes) {
    at == number and every past: Past {
      if @index.chains[number].describes(past) and @has_intact(past.links) {
        bytes == past.newest.encode()
      }
    }
  }

  if damage is :ahead(found) { fail Loss.ahead_of_log(number, found) }
  rebuilt = @rebuild(number) catch broken { fail Loss.broken_chain(damage, broken) }

  // The log has just been read, so a disk that only faltered will read the page now.
  latest: Verdict = if damage is :refused { @check(number) } else { :damaged(damage) }
  if latest is :damaged(:ahead(found)) { fail Loss.ahead_of_log(number, found) }
  changes = @index.chains[number].length
  Operator.tell(:repaired(Repair { number, damage, version: rebuilt.version, changes }))
  if latest is :damaged(:refused) {
    Operator.tell(:refused_page_kept(number))
    return Repaired { rebuilt, is_written: false }
  }

  is_written = @write_pages([rebuilt], syncs: not @defers_syncs)
  Repaired { rebuilt, is_written }
}

// Runs work that may repair many pages, and then syncs them all at once. Returns whether that
// succeeded. A crash before then loses nothing, since the log can rebuild them again.
pub fn Store.with_one_sync<E>(edit self, work: fn(edit Store) fails E) -> Bool {
  @defers_syncs = true
  work(edit self) catch e {
    _ = @end_deferring()
    fail e
  }

  @end_deferring()
}

fn Store.end_deferring(edit self) -> Bool {
  @defers_syncs = false
  @write_pages([], syncs: true)
}

// Rebuilds the page from the log, and writes nothing.
pub fn Store.rebuild(self, number: PageNumber) -> Page fails Break {
  claim every past: Past {
    if @index.chains[number].describes(past) and @has_intact(past.links) {
      succeeds and result == past.newest
    }
  }

  rebuilt = @index.chains[number].rebuild(position => @record_at(position))
  prove every past: Past {
    if @has_intact(past.links) { chain.are_intact(past.links) }
  }

  rebuilt
}

// Returns the page's last image and the changes since. Nothing is given up on its word, so it
// reports a refused record as it does a missing one.
pub fn Store.links(self, number: PageNumber) -> List<Link> fails Break {
  @index.chains[number].follow(position => @record_at(position)) catch broken {
    fail if broken.cause is :refused { Break { ..broken, cause: :no_record } } else { broken }
  }
}

// Gives each page its new content, all or nothing. New pages have to follow on from the last one.
// Those that are `given_up` get a fresh image, and may be lost.
pub fn Store.commit(
  edit self,
  contents: Map<PageNumber, Content>,
  given_up: Set<PageNumber> = Set(),
) {
  claim never uses files except [files.read, Store.read, Store.save, Store.compact]

  // It succeeds only if the save did, and `save` says what that takes.
  claim if succeeds { Store.save returned _ }

  var records = List<Record>(), changed = List<Page>()
  for number in contents.keys().sorted() {
    var after = Page { number, version: 1, content: contents[number] }
    before = @content_to_replace(number, given_up.has(number))
    if @index.chains.get(number) is some(entry) {
      after.version = entry.stamp.version + 1
      if given_up.has(number) {
        records.push(chain.image_record(after, entry.head))
      } else {
        if before == after.content { continue }
        records.push(@next_record(before, after))
      }
    } else {
      records.push(chain.image_record(after, none))
    }

    changed.push(after)
  }

  earlier_log_end = @index.log_end
  _ = @save(records, changed)
  @compact_if_due(earlier_log_end)
}

// A commit that fails is cut off the log. If the disk refuses that too, the next `open` may find it
// whole, and finish it.
pub fn Store.may_keep_failed_commit(self) -> Bool {
  (@log.size_on_disk() > @index.log_end) catch _ { true }
}

// A page that's empty, new or given up isn't rebuilt, so it can be used even if it's lost. But if
// it's ahead of the index, it holds saved data that nothing else has.
fn Store.content_to_replace(self, number: PageNumber, is_given_up: Bool) -> Content {
  if number < @page_count() and not @is_empty_page(number) and not is_given_up {
    return @read(number).content
  }

  bytes = match @page_at(number) {
    :answered(found) => found
    :refused(_) => @read_again(number)
  }

  known_version = @index.chains.get(number)?.stamp.version else 0
  if page.decode(bytes) is some(found)
      and found.number == number
      and found.version > known_version {
    fail Loss.ahead_of_log(number, found.version)
  }

  []
}

// Tries a refused page once more, when the disk has shown that it works. Returns no bytes if it's
// still refused, since one bad page mustn't stop a change. But only a commit that the index lacks
// can have put a page past the index's last.
fn Store.read_again(self, number: PageNumber) -> List<u8> {
  @confirm_log()
  match @page_at(number) {
    :answered(bytes) => bytes
    :refused(e) if @page_count() <= number < @pages.count() => fail e
    :refused(_) => []
  }
}

// A broken chain is never extended, since a crash while the page is written would then lose it.
fn Store.next_record(self, before: Content, after: Page) -> Record {
  entry = @index.chains[after.number]
  if @chain_break(after.number) is some(broken) {
    Operator.tell(:chain_broken(broken))
    return chain.image_record(after, entry.head)
  }

  entry.next_record(before, after, @index.header.chain_limit)
}

// Whether the log has been added to, and synced since all that was added.
spec fn is_log_synced() -> Bool {
  io.Appender.add returned _
    and after io.Appender.add(_, _) returned _ { io.Appender.sync returned _ }
}

// Returns whether the pages were written too.
fn Store.save(edit self, records: [Record], changed: [Page]) -> Bool {
  // Neither a page nor the index ever gets ahead of the log.
  claim before PageFile.write(_, _, _) { is_log_synced() }
  claim before io.Folder.save(_, _, _, _, _) { is_log_synced() }

  claim if succeeds { are_pages_synced_or_reported() }

  // A commit that's acknowledged is in the log, with all of its records and then its mark.
  claim if succeeds and not records.is_empty() { is_log_synced() }
  claim before Batch.end_commit(_) {
    every record in records { Batch.add_record(_, record) called }
  }

  claim before LogFile.append(_, appended) {
    any Batch.end_commit(ended) returned _ { ended == appended }
  }

  if records.is_empty() { return true }
  @confirm_log()
  var batch = Batch.at(@index.header, @index.log_end)
  links = records.map(record => batch.add_record(record))
  batch.end_commit()
  @log.append(batch)

  for link in links {
    if not @index.add(link) { panic("a new record follows from the index") }
  }

  @index.log_end = batch.end
  are_written = @write_pages(changed, syncs: true)
  @save_index()
  are_written
}

spec fn are_pages_synced_or_reported() -> Bool {
  (any Operator.tell(event) returned _ { event is :write_deferred(_) })
    or after PageFile.write(_, _, _) returned _ { io.File.sync returned _ }
}

// This and `save_index` only write what the log already has, so their failure isn't the request's.
// It returns false then, and a page that wasn't written is rebuilt when it's next read.
fn Store.write_pages(self, changed: [Page], syncs: Bool) -> Bool {
  claim if syncs { are_pages_synced_or_reported() }

  {
    for each in changed { @pages.write(each.number, each.encode()) }
    if syncs { @pages.sync() }
    true
  } catch e {
    Operator.tell(:write_deferred(e.unquoted()))
    false
  }
}

fn Store.save_index(self) {
  @turn.folder.save(@turn.index, @index.encode()) catch e {
    Operator.tell(:write_deferred(e.unquoted()))
  }
}
