// A page, its bytes on disk, and the check that each read has to pass.
//
// The bytes are, with numbers in little-endian order:
//
//     0..8    the checksum of all the rest
//     8..12   the page's number
//     12..20  its version
//     20..22  the size of its content
//     22..    the content, and then zeros
must not panic

import xxh

pub const size = 4096
const checksum_size = 8
const number_at = 8
const version_at = 12
const content_size_at = 20
const content_at = 22
pub const capacity = size - content_at
const padding: [u8; capacity] = [0; capacity]

pub type PageNumber = u32
pub type Content = List<u8> where it.size <= capacity

// A page's first version is 1, and each change adds 1.
pub data Page { number: PageNumber, version: u64, content: Content }

// What identifies one version of one page.
pub data Stamp { number: PageNumber, version: u64, content_size: u16, checksum: u64 }

// Why a page failed its check. It's `cut_short` if the file ends before it does. If the disk has
// `refused` to read it, it may well be sound.
pub type Damage =
  | cut_short
  | refused
  | corrupt
  | misplaced(found: PageNumber)
  | outdated(found: u64)
  | ahead(found: u64)
  | altered

pub Damage is Shown {
  fn text(self) -> Text {
    match self {
      :cut_short => "it can't be read"
      :refused => "it can't be read, as the disk refused"
      :corrupt => "its checksum is wrong"
      :misplaced(found) => "it holds page {found}"
      :outdated(found) => "it has a valid checksum, but is outdated at version {found}"
      :ahead(found) => "it's at version {found}, which is ahead of the index"
      :altered => "it has the right version, but not the bytes that were written"
    }
  }
}

fn checksum_of(bytes: [u8]) -> u64 { xxh.xxh64(bytes) }

pub fn Page.encode(self) -> List<u8> {
  claim result.size == size

  var bytes = List.filled(size, u8(0))
  bytes.store_le32(number_at, @number)
  bytes.store_le64(version_at, @version)
  bytes.store_le16(content_size_at, u16(@content.size))
  bytes[content_at..content_at + @content.size].copy_from(@content)
  checksum = checksum_of(bytes[checksum_size..])
  bytes.store_le64(0, checksum)
  bytes
}

pub fn Page.stamp(self) -> Stamp {
  claim result.number == @number and result.version == @version
  claim result.content_size == @content.size
  claim result.checksum == xxh.xxh64(@encode()[checksum_size..])

  Stamp {
    number: @number,
    version: @version,
    content_size: u16(@content.size),
    checksum: @encode().load_le64(0),
  }
}

// Returns the page in these bytes if they're consistent in themselves. It may still be the wrong
// page, or an old one, so a request uses `check`.
pub fn decode(bytes: [u8]) -> Page? {
  claim if result is some(page) { page.encode() == bytes }

  if bytes.size != size or bytes.load_le64(0) != checksum_of(bytes[checksum_size..]) { return none }

  content_size = Int(bytes.load_le16(content_size_at))
  if content_size > capacity { return none }
  if bytes[content_at + content_size..] != padding[content_size..] { return none }

  Page {
    number: bytes.load_le32(number_at),
    version: bytes.load_le64(version_at),
    content: copy bytes[content_at..content_at + content_size],
  }
}

pub type Verdict = sound(Page) | damaged(Damage)

// Judges the bytes that were read, given what the index expects there.
pub fn check(bytes: [u8], expected: Stamp) -> Verdict {
  claim if result is :sound(page) {
    page.number == expected.number
      and page.version == expected.version
      and bytes.size == size
      and xxh.xxh64(bytes[checksum_size..]) == expected.checksum
  }

  claim if result is :sound(page) { page.encode() == bytes and page.stamp() == expected }

  if bytes.size != size { return :damaged(:cut_short) }
  page = decode(bytes) else return :damaged(:corrupt)
  if page.number != expected.number { return :damaged(:misplaced(page.number)) }
  if page.version < expected.version { return :damaged(:outdated(page.version)) }
  if page.version > expected.version { return :damaged(:ahead(page.version)) }
  if bytes.load_le64(0) != expected.checksum { return :damaged(:altered) }
  if page.content.size != expected.content_size { return :damaged(:altered) }
  :sound(page)
}

pub proof fn a_page_reads_back(page: Page) {
  claim check(page.encode(), page.stamp()) == :sound(page)
}

// This holds even if the two versions' checksums collide.
pub proof fn an_old_version_is_caught(stale: Page, expected: Stamp) {
  require stale.number == expected.number and stale.version < expected.version
  claim check(stale.encode(), expected) == :damaged(:outdated(stale.version))
}
