// A page's chain: its last image, and the changes made since, each linked to the record before.
// This module decides what to log, and rebuilds a page from what was logged. It touches no file.
import bytes { Bytes }
import ./disk { Attempt }
import ./page { Content, Page, PageNumber, Stamp }
import ./splice { Splice }

// The most changes that may follow an image.
pub type Limit = u32

pub type Step = image(Content) | change(Splice)

// `stamp` is of the page after this step. `previous` is where the same page's previous record is
// in the log. An image has that link too, if there is such a record, though no rebuild follows it.
pub data Record { stamp: Stamp, previous: Size?, step: Step }
pub Record is Bytes

// What the index remembers of a page. `head` is where its newest record is in the log, and `length`
// counts the changes since its last image.
pub data Chain { stamp: Stamp, head: Size, length: u32 }

// The record at `position` should have given this version of the page.
pub data Break { number: PageNumber, version: u64, position: Size, cause: Cause }

pub table Cause | message: Str {
  no_record     | "is missing or damaged"
  refused       | "can't be read, as the disk refused"
  wrong_record  | "is for another page or version"
  no_image      | "should lead to an image, and doesn't"
  wrong_result  | "doesn't give the page that the index expects"
}

pub Break is Shown {
  fn text(self) -> Text {
    "the record for version {@version} at log offset {@position} {@cause.message}"
  }
}

spec fn leads_to(step: Step, before: Content, after: Content) -> Bool {
  match step {
    :image(content) => after == content
    :change(change) => change.at + change.removed <= before.size
      and after == before[..change.at] + change.inserted + before[change.at + change.removed..]
  }
}

// Whether these records, oldest first, tell of a page that had each of these contents in turn.
spec fn tell_of(records: [Record], history: [Content]) -> Bool {
  records.size == history.size
    and records.size > 0
    and records[0].step == :image(history[0])
    and every i in 1..records.size { leads_to(records[i].step, history[i - 1], history[i]) }
}

pub fn image_record(after: Page, previous: Size?) -> Record {
  claim result.step == :image(after.content) and result.stamp == after.stamp()

  Record { stamp: after.stamp(), previous, step: :image(after.content) }
}

// Returns the record that extends this chain, which is a fresh image if the chain is full.
pub fn Chain.next_record(self, before: Content, after: Page, limit: Limit) -> Record {
  claim (result.step is :change(_)) == (@length < limit)
  claim leads_to(result.step, before, after.content)
  claim result.previous == @head and result.stamp == after.stamp()

  if @length >= limit { return image_record(after, @head) }
  change = splice.between(before, after.content)
  Record { stamp: after.stamp(), previous: @head, step: :change(change) }
}

pub data Link { position: Size, record: Record }

// Whether these links, oldest first, are this chain: an image, and then changes that each link to
// the record before, up to the head.
pub spec fn Chain.is_made_of(self, links: [Link]) -> Bool {
  1 <= links.size <= @length + 1
    and links[links.size - 1].position == @head
    and every i, link in links {
      link.record.stamp.number == @stamp.number
        and link.record.stamp.version == @stamp.version - (links.size - 1 - i)
        and (link.record.step is :image(_)) == (i == 0)
        and (i == 0 or link.record.previous == links[i - 1].position)
    }
}

// What has happened to a page since its last image: the links that were logged, its content after
// each, and the page as it is now.
pub data Past { links: List<Link>, contents: List<Content>, newest: Page }

pub spec fn Chain.describes(self, past: Past) -> Bool {
  @is_made_of(past.links)
    and tell_of(past.links.map(link => link.record), past.contents)
    and past.contents.last() == past.newest.content
    and past.newest.stamp() == @stamp
}

// What came of reading a position in the log. The answer is none unless a sound record is there.
pub type Fetched = Attempt<Record?>

// A claim can't name the calls of a parameter, so each call of `fetch` goes through this.
fn fetch_at(position: Size, fetch: fn(Size) -> Fetched) -> Fetched { fetch(position) }

// Whether each of these links that has been fetched so far came back as it was written.
pub spec fn are_intact(links: [Link]) -> Bool {
  every fetch_at(position, _) returned found {
    every link in links { link.position != position or found == :answered(link.record) }
  }
}

// Follows the links back to the last image, and returns the records oldest first. `fetch` reads
// the record at a position in the log.
pub fn Chain.follow(self, fetch: fn(Size) -> Fetched) -> List<Link> fails Break {
  claim fetch_at.calls.size <= @length + 1
  claim if succeeds { @is_made_of(result) }
  claim every logged: List<Link> {
    if @is_made_of(logged) and are_intact(logged) { succeeds and result == logged }
  }

  var links = List<Link>(), position = @head, version = @stamp.version
  loop {
    invariant fetch_at.calls.size == links.size and links.size <= @length
    invariant version == @stamp.version - links.size
    invariant if links.is_empty() {
      position == @head
    } else {
      links[0].position == @head and links[links.size - 1].record.previous == position
    }

    invariant every i, link in links {
      link.record.stamp.number == @stamp.number
        and link.record.stamp.version == @stamp.version - i
        and link.record.step is :change(_)
        and (i == 0 or links[i - 1].record.previous == link.position)
    }

    invariant every logged: List<Link> {
      if @is_made_of(logged) and are_intact(logged) {
        links.size < logged.size
          and position == logged[logged.size - 1 - links.size].position
          and every i, link in links { link == logged[logged.size - 1 - i] }
      }
    }

    here = Break { number: @stamp.number, version, position, cause: :no_record }
    :answered(found) = fetch_at(position, fetch) else fail Break { ..here, cause: :refused }
    record = found else fail here
    if record.stamp.number != @stamp.number or record.stamp.version != version {
      fail Break { ..here, cause: :wrong_record }
    }

    links.push(Link { position, record })
    if record.step is :image(_) { return links.reversed() }

    if links.size > @length or version == 0 { fail Break { ..here, cause: :no_image } }
    position = record.previous else fail Break { ..here, cause: :no_image }
    version -= 1
  }
}

// Returns the content that these records, oldest first, leave in the page.
fn replay(records: [Record]) -> Content? {
  claim every history: List<Content> {
    if tell_of(records, history) { result == history.last() }
  }

  var content: Content = []
  for done, record in records {
    invariant every history: List<Content> {
      if tell_of(records, history) and done > 0 { content == history[done - 1] }
    }

    content = match record.step {
      :image(image) => image
      :change(change) => try change.apply(content)
    }
  }

  content
}

pub fn Chain.rebuild(self, fetch: fn(Size) -> Fetched) -> Page fails Break {
  claim if succeeds { result.stamp() == @stamp }
  claim fetch_at.calls.size <= @length + 1

  // A chain whose records read back is never reported as broken, and gives the very page that was
  // lost. This doesn't rest on the checksum.
  claim every past: Past {
    if @describes(past) and are_intact(past.links) { succeeds and result == past.newest }
  }

  Stamp { number, version, .. } = @stamp
  mismatch = Break { number, version, position: @head, cause: :wrong_result }
  content = replay(@follow(fetch).map(link => link.record)) else fail mismatch
  rebuilt = Page { number, version, content }
  if rebuilt.stamp() != @stamp { fail mismatch }
  rebuilt
}
