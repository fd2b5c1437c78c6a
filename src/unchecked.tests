import random
import system { FakeDisk }
import ./blobs { Piece }
import ./events { Operator }
import ./helpers { Listener, all_rows, entry, new_store }
import ./node { Edit }
import ./page { Page }
import ./store

with Operator = Listener {}, Fs, Disk, FileInfo, FileControl = FakeDisk.new()

fn leaf(entries: [Entry]) -> page.Content {
  Piece { mark: :first, next: none, bytes: node.encode(:leaf, entries) }.encode()
}

fn branch(children: [(Text, PageNumber)]) -> page.Content {
  entries = children.map(((key, first)) => catalog.child_entry(key, first))
  Piece { mark: :first, next: none, bytes: node.encode(:branch, entries) }.encode()
}

fn write_pages(contents: [page.Content]) {
  var bytes = List<u8>()
  for number, content in contents {
    bytes.extend(Page { number: u32(number), version: 1, content }.encode())
  }

  Fs.files["db/pages"] = bytes
}

test "of two rows with one key, the one where it would be looked for wins" {
  write_pages([
    branch([("", 1), ("m", 2)]),
    leaf([entry("a", "new"), entry("m", "old"), entry("z", "astray")]),
    leaf([entry("a", "old"), entry("m", "new")]),
  ])
  expect scan("db", KeyRange {}) == [entry("a", "new"), entry("m", "new"), entry("z", "astray")]
  expect scan("db", KeyRange { from: ['m'], to: ['z'] }) == [entry("m", "new")]
}

test "a page that makes no sense is skipped" {
  forged = node.encode(:leaf, [entry("a", "forged")])
  nonsense: List<page.Content> = [
    [],
    branch([]),
    branch([("", 0), ("b", 1), ("c", 99)]),
    leaf([entry("a\tb", "c")]),
    leaf([entry("a", "b\nc")]),
    Piece { mark: :unmarked, next: 1, bytes: forged }.encode(),
    Piece { mark: :later, next: none, bytes: forged }.encode(),
    Piece { mark: :first, next: none, bytes: node.encode(:branch, [entry("", "x")]) }.encode(),
  ]
  write_pages([branch([("", 1), ("m", 2)]), nonsense[each(0..8)], leaf([entry("m", "kept")])])
  expect scan("db", KeyRange {}) == [entry("m", "kept")]
}

test "a page with the wrong checksum or number is skipped" {
  write_pages([
    branch([("", 1), ("m", 2)]),
    leaf([entry("a", "damaged")]),
    leaf([entry("m", "kept")]),
    leaf([entry("b", "misplaced")]),
  ])
  misplaced = copy Fs.files["db/pages"][3 * page.size..]
  if each(true, false) {
    Fs.files["db/pages"][page.size + 30] ^= 1
  } else {
    Fs.files["db/pages"][page.size..2 * page.size].copy_from(misplaced)
  }

  expect scan("db", KeyRange {}) == [entry("m", "kept")]
}

test "a store with no file of pages has no rows, and gets no such file" {
  store.create("db", 4)
  files = copy Fs.files
  expect scan("db", KeyRange {}) == [] and Fs.files == files
}

test "whichever versions the pages are at, keys come in order, and none twice" (seed: u32) {
  var db = new_store(), rng = random.new(seed), snapshots = List<List<u8>>()
  padding = ".".repeat([0, 1200, 5000][rng.below(3)])
  for _ in 0..6 {
    var edits = List<Edit>()
    for _ in 0..12 {
      value = List.filled([10, 900, 6000][rng.below(3)], u8('a' + rng.below(26)))
      key = concat(["{rng.below(24)}", padding])
      edits.push(Edit { key, value: if rng.chance(0.4) { none } else { value } })
    }

    catalog.apply(edit db, edits)
    snapshots.push(Fs.files["db/pages"])
  }

  current = all_rows(db)
  _ = take db
  expect scan("db", KeyRange {}) == current

  for at in 0..Fs.files["db/pages"].size by page.size {
    earlier = snapshots[rng.below(snapshots.size)].slice(at, at + page.size) else continue
    Fs.files["db/pages"][at..at + page.size].copy_from(earlier)
  }

  mixed = scan("db", KeyRange {})
  for at in 1..mixed.size { expect mixed[at - 1].key < mixed[at].key }
}
