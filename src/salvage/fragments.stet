// Sorts all of a store's pages into fragments, without going by the tree. salvage.stet defines the
// terms.
import ../blobs { Mark }
import ../catalog
import ../node { Entry, Kind }
import ../page { PageNumber }
import ../store { Store }

// What a fragment looks like. Unless it's marked, one that looks like a node may be a remnant.
pub type Shape =
  | leaf(least_key: List<u8>)
  | branch(children: List<Entry>)
  | broken(Kind?)  // a node with a lost page, whose kind is known if its first page is sound
  | remnant        // what comes after a lost page in a blob
  | gap_record

pub data Fragment {
  pages: List<PageNumber>,
  shape: Shape,
  is_marked: Bool,
  may_have_remnant: Bool = false,  // It ends with a lost page that may have linked to another.
  may_end_branch: Bool = false,    // Its bytes could be the end of a branch's.
}

// By their first pages.
pub type Fragments = Map<PageNumber, Fragment>

// Fails if a page can't be read and isn't among the `lost`.
pub fn gather(db: Store, lost: Set<PageNumber>) -> Fragments {
  var linked = Set<PageNumber>()
  for number in 0..db.page_count() {
    if db.is_empty_page(number) or lost.has(number) { continue }
    content = db.read(number).content
    if blobs.piece_in(content)?.next is some(next) { linked.add(next) }
  }

  var found = Fragments()
  for first in 0..db.page_count() {
    if not db.is_empty_page(first) and not linked.has(first) {
      found[first] = read(db, lost, first)
    }
  }

  if blobs.find_anchor(db) is some(anchor) { found[anchor].shape = :gap_record }
  found
}

fn read(db: Store, lost: Set<PageNumber>, first: PageNumber) -> Fragment {
  var pages: List<PageNumber> = [first], bytes = List<u8>(), mark = Mark.unmarked, number = first
  while not lost.has(number) {
    content = db.read(number).content
    piece = blobs.piece_in(content) else panic("a blob's pages aren't free")
    if number == first { mark = piece.mark }
    bytes.extend(piece.bytes)
    number = piece.next else break
    pages.push(number)
  }

  shape: Shape = if mark is :later {
    :remnant
  } else if lost.has(number) {
    broken_shape(bytes)
  } else {
    whole_shape(bytes, first)
  }

  Fragment {
    pages,
    shape,
    is_marked: mark is not :unmarked,
    may_have_remnant: lost.has(number) and blobs.may_have_next(db, number),
    may_end_branch: catalog.may_end_branch(bytes, db.page_count()),
  }
}

fn broken_shape(start: [u8]) -> Shape {
  if start.is_empty() { return :broken(none) }
  if node.kind_of(start) is some(kind) { :broken(kind) } else { :remnant }
}

fn whole_shape(bytes: [u8], first: PageNumber) -> Shape {
  decoded = node.decode(bytes) else return :remnant
  if first == catalog.root_page and decoded.entries.is_empty() { return :leaf([]) }
  if not catalog.is_well_formed(decoded) { return :remnant }
  match decoded.kind {
    :leaf => :leaf(decoded.entries[0].key)
    :branch => :branch(decoded.entries)
  }
}
