// Saves changes: first to the log, then to the pages, and last to the index.
part of store

// Gives each page its new content, all or nothing. New pages have to follow on from the last one.
// Those that are `given_up` get a fresh image, and may be lost. `syncing` is only for the pages
// that it repairs on its way.
pub fn Store.commit(
  edit self,
  contents: Map<PageNumber, Content>,
  given_up: Set<PageNumber> = Set(),
  syncing: Syncing = sync_at_once,
) {
  claim never uses files except [files.read, Store.read, Store.save, Store.compact]

  // It succeeds only if the save did, and `save` says what that takes.
  claim if succeeds { Store.save returned _ }

  var records = List<Record>(), changed = List<Page>()
  for number in contents.keys().sorted() {
    var after = Page { number, version: 1, content: contents[number] }
    before = @content_to_replace(number, given_up.has(number), syncing)
    if @index.chains.get(number) is some(entry) {
      after.version = entry.stamp.version + 1
      if given_up.has(number) {
        records.push(chain.image_record(after, entry.head))
      } else {
        if before == after.content { continue }
        records.push(@next_record(before, after))
      }
    } else {
      records.push(chain.image_record(after, none))
    }

    changed.push(after)
  }

  earlier_log_end = @index.log_end
  _ = @save(records, changed)
  @compact_if_due(earlier_log_end)
}

// A commit that fails is cut off the log. If that fails too, the next `open` may find it whole,
// and finish it.
pub fn Store.may_keep_failed_commit(self) -> Bool {
  (@log.size_on_disk() > @index.log_end) catch _ { true }
}

// A page that's empty, new or given up isn't rebuilt, so it can be used even if it's lost. But if
// it's ahead of the index, it holds saved data that nothing else has.
fn Store.content_to_replace(
  self,
  number: PageNumber,
  is_given_up: Bool,
  syncing: Syncing,
) -> Content {
  if number < @page_count() and not @is_empty_page(number) and not is_given_up {
    return @read(number, syncing).content
  }

  bytes = match @page_at(number) {
    :answered(found) => found
    :refused(_) => @read_again(number)
  }

  known_version = @index.chains.get(number)?.stamp.version else 0
  if page.decode(bytes) is some(found)
      and found.number == number
      and found.version > known_version {
    fail Loss.ahead_of_log(number, found.version)
  }

  []
}

// Tries a refused page once more, when the disk has shown that it works. Returns no bytes if it's
// still refused, since one bad page mustn't stop a change. But only a commit that the index lacks
// can have put a page past the index's last.
fn Store.read_again(self, number: PageNumber) -> List<u8> {
  @confirm_log()
  match @page_at(number) {
    :answered(bytes) => bytes
    :refused(e) if @page_count() <= number < @pages.count() => fail e
    :refused(_) => []
  }
}

// A broken chain is never extended, since a crash while the page is written would then lose it.
fn Store.next_record(self, before: Content, after: Page) -> Record {
  entry = @index.chains[after.number]
  if @chain_break(after.number) is some(broken) {
    Operator.tell(:chain_broken(broken))
    return chain.image_record(after, entry.head)
  }

  entry.next_record(before, after, @index.header.chain_limit)
}

// Whether the log has been added to, and synced since all that was added.
spec fn is_log_synced() -> Bool {
  io.Appender.add returned _
    and after io.Appender.add(_, _) returned _ { io.Appender.sync returned _ }
}

// Returns whether the pages were written too.
fn Store.save(edit self, records: [Record], changed: [Page]) -> Bool {
  // Neither a page nor the index ever gets ahead of the log.
  claim before PageFile.write(_, _, _) { is_log_synced() }
  claim before io.Folder.save(_, _, _, _, _) { is_log_synced() }

  claim if succeeds { are_pages_synced_or_reported() }

  // A commit that's acknowledged is in the log, with all of its records and then its mark.
  claim if succeeds and not records.is_empty() { is_log_synced() }
  claim before Batch.end_commit(_) {
    every record in records { Batch.add_record(_, record) called }
  }

  claim before LogFile.append(_, appended) {
    any Batch.end_commit(ended) returned _ { ended == appended }
  }

  if records.is_empty() { return true }
  @confirm_log()
  var batch = Batch.at(@index.header, @index.log_end)
  links = records.map(record => batch.add_record(record))
  batch.end_commit()
  @log.append(batch)

  for link in links {
    if not @index.add(link) { panic("a new record follows from the index") }
  }

  @index.log_end = batch.end
  are_written = @write_pages(changed) and @sync_pages()
  @save_index()
  are_written
}

// The log has all that the index does, so a failure is only reported.
fn Store.save_index(self) {
  _ = write_or_report(() => @turn.folder.save(@turn.index, @index.encode()))
}
