import io
import random { Rng }
import system { FakeDisk }
import ./helpers { Listener, all_rows, forged_value, lose_page, new_store, try_work, unmark }
import ./node { Edit, Entry }

with Operator = Listener {}, Fs, Disk, FileInfo, FileControl = FakeDisk.new()

type Key = List<u8>

// Long keys make a deep tree from few rows. With the longest, each branch takes several pages.
fn drawn_keys(edit rng: Rng) -> List<Key> {
  padding = ".".repeat([0, 900, 1300, 5000][rng.below(4)])
  List.filled_by(24, id => concat([id.zero_pad(2), padding]))
}

// Some values end with a page that would pass for a leaf, or for a branch over true pages.
fn drawn_value(key: Key, keys: [Key], edit rng: Rng) -> List<u8> {
  other = copy keys[rng.below(keys.size)].first_items(1400)
  match rng.below(8) {
    0 => forged_value(key, node.encode(:leaf, [Entry { key: other, value: ['!'] }]))
    1 => {
      children =
        List.filled_by(1 + rng.below(2), _ => catalog.child_entry(other, u32(rng.below(30))))
      forged_value(key, node.encode(:branch, children))
    }
    2 => forged_value(key, [])
    else => List.filled([10, 2100, 2100, 9000][rng.below(4)], u8(rng.below(4)))
  }
}

fn make_edits(edit db: Store, keys: [Key], edit rng: Rng) {
  for delete_chance in [0.0, [0.2, 0.9][rng.below(2)], 0.2] {
    var edits = List<Edit>()
    for _ in 0..=rng.below(24) {
      key = keys[rng.below(keys.size)]
      value = if rng.chance(delete_chance) { none } else { some(drawn_value(key, keys, edit rng)) }
      edits.push(Edit { key, value })
    }

    catalog.apply(edit db, edits)
  }
}

// What's true of one key before any page is lost. `path` has the pages of each node that a lookup
// reads, from the root to the leaf.
data Truth { key: Key, value: List<u8>?, path: List<List<PageNumber>>, is_in_gap: Bool }

fn truth_of(db: Store, key: Key) -> Truth {
  var path = List<List<PageNumber>>(), first = catalog.root_page
  loop {
    blob = blobs.read(db, first)
    path.push(blob.pages)
    found = node.decode(blob.bytes) else panic("the tree is whole")
    if found.kind is :leaf {
      value = found.entries.first_where(entry => entry.key == key)?.value
      return Truth { key, value, path, is_in_gap: gaps.read(db).any(gap => gap.has(key)) }
    }

    at = found.entries.find_last_where(child => child.key <= key) else 0
    first = found.entries[at].value.load_le32(0)
  }
}

fn lose_some(db: Store, truths: [Truth], edit rng: Rng) -> Set<PageNumber> {
  var lost = Set<PageNumber>()
  for _ in 0..[1, 2, 3, 8][rng.below(4)] {
    path = truths[rng.below(truths.size)].path
    lost.add(
      if rng.chance(0.6) { path[rng.below(path.size)][0] } else { u32(rng.below(db.page_count())) }
    )
  }

  for number in lost { lose_page(db, number) }
  lost
}

fn expect_healthy(edit db: Store) {
  expect db.scrub() == Scrubbed { sound: db.page_count() }
  var used = catalog.pages_in_use(db)
  used.extend(record_pages(db))
  for number in 0..db.page_count() { expect used.has(number) != db.is_empty_page(number) }
}

fn record_pages(db: Store) -> List<PageNumber> {
  blobs.read(db, blobs.find_anchor(db) else return []).pages
}

// Loses some pages, salvages the store, and holds what's left against the truth about each key.
fn check_a_salvage(edit db: Store, keys: [Key], is_all_marked: Bool, edit rng: Rng) {
  truths = keys.map(key => truth_of(db, key))
  record = record_pages(db)
  lost = lose_some(db, truths, edit rng)
  _ = run(edit db)

  is_record_lost = record.any(number => lost.has(number))
  is_plain = is_all_marked
    and truths.all(truth => truth.path.sum(pages => pages.count(number => lost.has(number))) <= 1)
  afterwards = keys.map(key => truth_of(db, key))
  for at, before in truths {
    after = afterwards[at]
    broken = before.path.map(pages => pages.any(number => lost.has(number)))
    (is_leaf_lost, was_readable) = (broken.last() == true, not broken.has(true))
    had_gap = before.is_in_gap or is_record_lost

    if is_leaf_lost {
      expect after.value is none and after.is_in_gap
    } else if was_readable or is_all_marked {
      expect after.value == before.value
    } else {
      expect after.value == before.value or (after.value is none and after.is_in_gap)
    }

    if had_gap { expect after.is_in_gap }
    if was_readable or is_plain or lost.size == 1 {
      expect after.is_in_gap == (had_gap or is_leaf_lost)
    }

    expect after.path.size == afterwards[0].path.size
  }

  expect all_rows(db)
    == afterwards.filter_map(after => Entry { key: after.key, value: try after.value })
}

// Leaves the files of a store that has lost pages, and may have lost the end of its log too.
fn damaged_store(edit rng: Rng) -> List<Truth> {
  var db = new_store()
  keys = copy drawn_keys(edit rng)[..5]
  make_edits(edit db, keys, edit rng)
  if rng.chance(0.5) { unmark(edit db, _ => true) }
  if rng.chance(0.5) {
    var draft = Draft(db)
    gaps.write(edit draft, [KeyRange { from: ['x'] }])
    db.commit(draft.contents)
  }

  truths = keys.map(key => truth_of(db, key))
  _ = lose_some(db, truths, edit rng)
  _ = take db

  Fs.files["db/pages"][rng.below(Fs.files["db/pages"].size)] ^= 1
  if rng.chance(0.3) {
    Fs.files["db/log"].truncate(rng.below(Fs.files["db/log"].size))
  }

  truths
}

fn salvaged() -> (List<Entry>, List<KeyRange>) {
  var db = store.open("db")
  _ = run(edit db)
  expect_healthy(edit db)
  (all_rows(db), gaps.read(db))
}

// Returns how many keys have an answer. Any other has to be refused, or be in a gap.
fn count_right_answers(truths: [Truth]) -> Int {
  db = store.open("db")
  truths.count(truth => {
    found = catalog.get(db, truth.key) catch _ { return false }
    if found is none and gaps.read(db).any(gap => gap.has(truth.key)) { return false }
    expect found == truth.value
    true
  })
}

// `interrupted` runs a salvage with a fault at this step, and returns whether it got that far.
fn check_each_interruption(edit rng: Rng, interrupted: fn(Int) -> Bool) {
  truths = damaged_store(edit rng)
  damaged = copy Fs.files
  readable = count_right_answers(truths)
  uninterrupted = salvaged()
  var step = 0, was_stopped = true
  while was_stopped {
    Fs.files = damaged
    was_stopped = interrupted(step)
    expect count_right_answers(truths) >= readable
    expect salvaged() == uninterrupted
    step += 1
  }
}

test "salvage keeps the rows that it can, invents none, and has a gap for the rest" (seed: u32) {
  set_time_limit(120s)
  var db = new_store(), rng = random.new(seed)
  keys = drawn_keys(edit rng)
  unmarked_share = [0.0, 0.5, 1.0][rng.below(3)]
  for _ in 0..2 {
    make_edits(edit db, keys, edit rng)
    unmark(edit db, _ => rng.chance(unmarked_share))
    check_a_salvage(edit db, keys, is_all_marked: unmarked_share == 0.0, edit rng)
    expect_healthy(edit db)

    files = copy Fs.files
    _ = run(edit db)
    expect Fs.files == files
    if rng.chance(0.5) { gaps.clear(edit db) }

    // The log has to be whole again.
    _ = take db
    io.remove("db/index")
    db = store.open("db")
  }
}

test "a lost root that can be guessed leaves no unmarked leaf in doubt, and no gap too wide" {
  var db = new_store()
  keys = List.filled_by(12, id => concat([id.zero_pad(2), ".".repeat(900)]))

  // Each leaf is exactly full, so for all that its size shows, it had a next page.
  catalog.apply(edit db, keys.map(key => Edit { key, value: forged_value(key, []) }))
  if each(true, false) { unmark(edit db, _ => true) }

  // These are the first leaves of the second and the third branch.
  for number in [u32(0), 5, 9] { lose_page(db, number) }
  _ = run(edit db)
  expect all_rows(db).size == 10
  expect gaps.read(db) == [4, 8].map(id => KeyRange { from: keys[id], to: keys[id + 1] })
}

test "wherever the power fails, no answer is wrong, and a second salvage finishes" (seed: u32) {
  set_time_limit(120s)
  var rng = random.new(seed), crashes = random.new(seed)
  Fs.garbles_torn_writes = true
  check_each_interruption(edit rng, step => {
    Disk.power_loss_after = step
    changes_before = Fs.changes_tried
    try_work(:salvage)
    was_stopped = Fs.changes_tried - changes_before >= step
    Disk.restart(crashes.below(1000))

    // The next one may be cut off too.
    Disk.power_loss_after = crashes.below(30)
    try_work(:salvage)
    Disk.restart(crashes.below(1000))
    Disk.power_loss_after = -1
    was_stopped
  })
}

test "a disk that fails any two calls in a row costs no more rows or gaps" (seed: u32) {
  set_time_limit(120s)
  var rng = random.new(seed)
  check_each_interruption(edit rng, step => {
    Fs.failing_calls = [step, 0]
    try_work(:salvage)
    replace(edit Fs.failing_calls, []).size < 2
  })
}
