// The last resort: reads the catalog from the file of pages alone.
//
// Nothing vouches for the pages' versions, so they needn't make a tree. A link may lead to a page
// that has since been freed or reused, or lead in a circle, and two leaves may have the same key.
import io
import ./blobs
import ./catalog
import ./disk
import ./key_ranges { KeyRange }
import ./node { Entry, Node }
import ./page { PageNumber }
import ./page_file { PageFile }
import ./rows
import ./store_folder

// A row is astray if its key would be looked for in another leaf.
data Found { entry: Entry, is_astray: Bool }

// Returns the rows that can be reached from the root, in key order and with no key twice.
pub fn scan(folder: Path, range: KeyRange) -> List<Entry> {
  claim never uses files except [files.read, io.Folder.open_to_edit, io.Folder.lock]

  turn = store_folder.open(folder).wait_for_store()
  pages = page_file.open_to_read(turn.folder, turn.pages) catch io.Error { reason: :missing, .. } {
    return []
  }

  // A row that's astray may be in any leaf, so even a narrow range reads them all.
  var found = List<Found>(), visited = Set<PageNumber>()
  var pending: List<(PageNumber, KeyRange)> = [(catalog.root_page, KeyRange {})]
  while pending.pop() is some((first, own_range)) {
    if visited.has(first) { continue }
    visited.add(first)
    Node { kind, entries } = read_node(pages, first) else continue
    match kind {
      :leaf => for entry in entries {
        if range.has(entry.key) {
          found.push(Found { entry, is_astray: not own_range.has(entry.key) })
        }
      }
      :branch => pending.append(catalog.children_of(entries, own_range))
    }
  }

  found.sort_by(row => (row.entry.key[..], row.is_astray))
  found.dedup_by(row => row.entry.key[..])
  found.map(row => row.entry)
}

// Returns none unless sound pages, linked as a blob's are, hold a node that makes sense.
fn read_node(pages: PageFile, first: PageNumber) -> Node? {
  var bytes = List<u8>(), visited = Set<PageNumber>(), number = first
  loop {
    if visited.has(number) { return none }
    visited.add(number)
    :answered(raw) = disk.attempt(() => pages.read(number)) else return none
    stored = try page.decode(raw)
    piece = try blobs.piece_in(stored.content)
    wrong_mark: blobs.Mark = if number == first { :later } else { :first }
    if stored.number != number or piece.mark == wrong_mark { return none }
    bytes.extend(piece.bytes)
    number = piece.next else break
  }

  decoded = try node.decode(bytes)
  is_printable = decoded.kind is :branch
    or decoded.entries.all(entry => rows.flaw(entry.key, entry.value) is none)
  if catalog.is_well_formed(decoded) and is_printable { decoded } else { none }
}
