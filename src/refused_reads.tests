// No command destroys a row because the disk refused a read.
import io
import random { Rng }
import system { FakeDisk }
import ./catalog
import ./events { Operator }
import ./gaps
import ./helpers { FalteringDisk, Files, Listener, Work, all_rows, lose_page, new_store, try_work }
import ./key_ranges { KeyRange }
import ./node { Edit, Entry }
import ./page
import ./salvage
import ./store { StoreError }
import ./unchecked

with Operator = Listener {}, Fs, Disk, FileInfo, FileControl = FakeDisk.new()

// Returns the files of a store before and after some changes.
fn drawn_versions(folder: Path, edit rng: Rng) -> List<Files> {
  store.create(folder, 4)
  var db = store.open(folder)
  List.filled_by(2, _ => {
    if rng.chance(0.4) { db.compact() }
    for _ in 0..=rng.below(2) {
      value = List.filled([10, 2500, 5000][rng.below(3)], u8('a' + rng.below(26)))
      catalog.apply(edit db, [Edit { key: [u8('a' + rng.below(4))], value }])
    }

    if rng.chance(0.2) { db.compact() }
    Map.of(["pages", "log", "index"], name => (name, io.read("{folder}/{name}")))
  })
}

// Returns the rows that a working disk gives, and leaves the files as they were.
fn readable_rows(is_checked: Bool) -> List<Entry> {
  files = copy Fs.files
  var found = List<Entry>()
  _ = {
    if is_checked {
      _ = catalog.scan(store.open("db"), KeyRange {}, entry => found.push(entry))
    } else {
      found = unchecked.scan("db", KeyRange {})
    }
  } catch _ {}

  Fs.files = files
  found
}

// The `outdated` files are from before some changes, and the `swapped` one is another store's.
fn check_failing_reads(outdated: Str, swapped: Str?, edit rng: Rng) {
  [older, newer] = drawn_versions("db", edit rng) else panic("there are two")
  other = copy drawn_versions("other", edit rng)[1]
  for name in outdated.words() { Fs.files["db/{name}"] = older[name] }

  // Only the last resort reads pages that are ahead.
  is_ahead = outdated == "log index"
  if not is_ahead and rng.chance(0.3) {
    Fs.files["db/pages"][rng.below(Fs.files["db/pages"].size)] ^= 1
  }

  rows = readable_rows(is_checked: not is_ahead)
  if swapped is some(name) { Fs.files["db/{name}"] = other[name] }
  files = copy Fs.files
  for work in Work.all {
    for names in ["pages", "log", "pages log"] {
      for count in [1, 2, 3 + rng.below(10), 10 + rng.below(20), 30 + rng.below(40), 1_000_000] {
        Fs.files = files
        first = if rng.chance(0.6) { 0 } else { rng.below(16) }
        if rng.chance(0.3) { Fs.read.answer_next(:failed(:other)) }  // This is of the index.
        with Disk = FalteringDisk(names, first, first + count) { try_work(work) }

        // A change to a page that won't read has to go ahead, or one bad page would stop it.
        if is_ahead and work is :put and names == "pages" and count > 1 { continue }
        if swapped is some(name) { Fs.files["db/{name}"] = newer[name] }
        found = readable_rows(is_checked: not is_ahead)
        expect rows.all(row => found.has(row))
      }
    }
  }
}

test "however reads fail, no command destroys a row, whichever files are outdated" (seed: u32) {
  set_time_limit(120s)
  var rng = random.new(seed)
  outdated = each("", "pages", "log", "index", "pages log", "pages index", "log index")
  check_failing_reads(outdated, swapped: none, edit rng)
}

test "however reads fail, no command destroys a row if a file is another store's" (seed: u32) {
  set_time_limit(120s)
  var rng = random.new(seed)
  check_failing_reads(outdated: "", swapped: each("log", "index"), edit rng)
}

test "however long the disk won't read, a salvage keeps a sound row" {
  var db = new_store()
  catalog.apply(edit db, [Edit { key: ['a'], value: ['1'] }])
  for _ in 0..each(1..20) { Disk.read_at.answer_next(:failed(:other)) }
  _ = salvage.run(edit db) catch _ {}

  for _ in 0..20 { _ = db.check(0) }  // This uses up the failures.
  expect all_rows(db) == [Entry { key: ['a'], value: ['1'] }] and gaps.read(db) == []
}

test "wherever reads start to fail, salvage gives up just the lost page, or blames the disk" {
  set_time_limit(120s)
  (names, count) = (each("pages", "log", "pages log"), each(2, 7, 1_000_000))
  var db = new_store()
  catalog.apply(edit db, [u8('a'), 'b', 'c'].map(key => {
    Edit { key: [key], value: List.filled(2500, key) }
  }))

  // Only its chain has a's page, and b's is lost.
  lose_page(db, 2)
  _ = take db
  Fs.files["db/pages"][page.size] ^= 1
  files = copy Fs.files

  for first in 0..80 {
    Fs.files = files
    db = store.open("db")
    problem = with Disk = FalteringDisk(names, first, first + count) {
      _ = salvage.run(edit db)
      ""
    } catch e {
      if e is StoreError(error) { "{error.message}" } else { "{e}" }
    }

    if gaps.read(db).is_empty() { expect problem.contains("the disk wouldn't read") }
    expect gaps.read(db) is [] | [KeyRange { from: ['b'], to: some(['c']) }]
    expect catalog.get(db, "a") is not none and catalog.get(db, "c") is not none
    _ = take db
  }
}
