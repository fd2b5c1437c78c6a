// The index: the version that every page should have, and where its chain ends in the log. It's
// kept apart from the pages, so a write that the disk loses can't take the evidence with it.
import bytes { Bytes }
import xxh
import ./chain { Chain, Link, Past, Record }
import ./log_file { Header }
import ./page { Content, Page }

const checksum_size = 8

// It accounts for the log that has this `header`, as far as `log_end`. A page's number is its
// position in `chains`.
pub type Index {
  pub readonly header: Header,
  pub log_end: Size = 0,
  pub readonly chains: List<Chain> = [],
}
  // No chain is ever longer than its limit.
  claim every entry in @chains { entry.length <= @header.chain_limit }
  claim every number, entry in @chains { entry.stamp.number == number }

Index is Bytes { is_saved = true }

pub fn Index.new(header: Header) -> Index { Index { header } }

// Whether this record can be its page's next one. A page's first record in a log is an image.
fn Index.accepts(self, record: Record) -> Bool {
  number = Int(record.stamp.number)
  entry = @chains.get(number) else return number == @chains.size and record.step is :image(_)
  record.previous == entry.head
    and entry.stamp.version.checked_add(1) == record.stamp.version
    and (record.step is :image(_) or entry.length < @header.chain_limit)
}

// Returns false, and changes nothing, if the record doesn't follow from what the index has.
pub fn Index.add(edit self, link: Link) -> Bool {
  spec number = Int(link.record.stamp.number)
  claim result == (old self).accepts(link.record)
  claim @header == old @header
  claim if not result { @chains == old @chains }
  claim if result {
    @chains[number].stamp == link.record.stamp and @chains[number].head == link.position
  }

  claim if result and link.record.step is :image(_) { @chains[number].length == 0 }

  // Only an image shortens a chain, so the length can't be short of the truth.
  claim if result and link.record.step is :change(_) {
    @chains[number].length == (old @chains)[number].length + 1
  }

  claim every other, entry in old @chains { other == number or @chains.get(other) == entry }

  Link { position, record } = link
  if not @accepts(record) { return false }

  at = Int(record.stamp.number)
  length = if record.step is :image(_) { 0 } else { @chains[at].length + 1 }
  extended = Chain { stamp: record.stamp, head: position, length }
  if at == @chains.size { @chains.push(extended) } else { @chains[at] = extended }
  true
}

// The limit is kept by saving an image in time, and never by refusing a write.
pub proof fn no_write_is_refused(index: Index, before: Content, after: Page) {
  require after.number < index.chains.size
  require after.version == index.chains[after.number].stamp.version + 1
  claim index.accepts(
    index.chains[after.number].next_record(before, after, index.header.chain_limit)
  )
}

spec fn Index.with_link(self, link: Link) -> Index {
  var next = self
  _ = next.add(link)
  next
}

// A page's first record, and any other image, starts a chain that describes it.
pub proof fn an_image_starts_a_chain(index: Index, previous: Size?, link: Link, next: Past) {
  require link.record == chain.image_record(next.newest, previous) and index.accepts(link.record)
  require next.links == [link] and next.contents == [next.newest.content]
  claim index.with_link(link).chains[next.newest.number].describes(next)
}

// Each write leaves a chain that describes the page's past, as `Chain.rebuild` needs, and that has
// no more changes in it than the limit.
pub proof fn a_write_keeps_the_chain(index: Index, past: Past, link: Link, next: Past) {
  spec limit = index.header.chain_limit

  require next.newest.number < index.chains.size
  require index.chains[next.newest.number].describes(past)
  require next.newest.version == past.newest.version + 1
  require link.record
    == index.chains[next.newest.number].next_record(past.newest.content, next.newest, limit)
  require if link.record.step is :image(_) {
    next.links == [link] and next.contents == [next.newest.content]
  } else {
    next.links == past.links + [link] and next.contents == past.contents + [next.newest.content]
  }

  claim index.with_link(link).chains[next.newest.number].describes(next)
  claim next.links.size <= limit + 1
}

pub fn Index.encode(self) -> List<u8> {
  body = bytes.encode(self)
  concat([xxh.xxh64(body).le_bytes(), body])
}

pub fn decode(saved: [u8]) -> Index? {
  checksum = try saved.le64(0)
  body = saved[checksum_size..]
  if checksum == xxh.xxh64(body) { bytes.try_decode<Index>(body) } else { none }
}
