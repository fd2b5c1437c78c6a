import random
import system { FakeDisk }
import ./events { Operator }
import ./helpers { Listener, all_rows, new_store }

with Operator = Listener {}, Fs, Disk, FileInfo, FileControl = FakeDisk.new()

pub type Model = Map<List<u8>, List<u8>>

pub fn entries_of(model: Model) -> List<Entry> {
  model.keys().sorted().map(key => Entry { key, value: model[key] })
}

// Long keys make a deep tree from few entries.
pub fn key_of(id: Int, padding: Size = 0) -> List<u8> {
  concat([id.zero_pad(3), ".".repeat(padding)])
}

fn set_all(edit db: Store, count: Size, value: List<u8>?) {
  apply(edit db, List.filled_by(count, id => Edit { key: key_of(id), value }))
}

fn pages_below(db: Store, first: PageNumber) -> List<PageNumber> {
  stored = read_node(db, first)
  if stored.node.kind is :leaf { return stored.pages }
  stored.pages + stored.node.entries.flat_map(child => pages_below(db, child_page(child)))
}

// Returns how many branches lie between this node and its leaves.
fn height(db: Store, first: PageNumber) -> Size {
  Node { kind, entries } = read_node(db, first).node
  if kind is :leaf { 0 } else { 1 + height(db, child_page(entries[0])) }
}

test "the catalog agrees with a plain map, and leaks no page" (seed: u32) {
  var db = new_store(), model = Model(), rng = random.new(seed)
  padding = [0, 1200, 5000][rng.below(3)]
  for _ in 0..10 {
    delete_chance = [0.1, 0.5, 0.95][rng.below(3)]
    var edits = List<Edit>()
    for _ in 0..rng.below(30) {
      key = key_of(rng.below(24), padding)
      if rng.chance(delete_chance) {
        _ = model.swap_remove(key)
        edits.push(Edit { key, value: none })
      } else {
        model[key] = List.filled([0, 10, 900, 6000][rng.below(4)], u8(rng.below(256)))
        edits.push(Edit { key, value: model[key] })
      }
    }

    apply(edit db, edits)
    expected = entries_of(model)
    expect all_rows(db) == expected
    (from, to) = (key_of(rng.below(24), padding), key_of(rng.below(24), padding))
    expect all_rows(db, KeyRange { from, to }) == expected.filter(entry => from <= entry.key < to)
    expect get(db, from) == model.get(from)

    used = pages_below(db, root_page)
    for number in 0..db.page_count() {
      expect used.count(each => each == number) == (if db.is_empty_page(number) { 0 } else { 1 })
    }
  }

  expect Operator.events == []
}

test "an emptied catalog reuses its pages" {
  var db = new_store()
  expect all_rows(db) == [] and get(db, "000") is none
  set_all(edit db, 100, List.filled(200, u8(1)))
  pages = db.page_count()
  set_all(edit db, 100, none)
  expect all_rows(db) == []
  set_all(edit db, 100, List.filled(200, u8(2)))
  expect db.page_count() == pages
}

test "the tree stays shallow, whatever the keys' sizes and order" (seed: u32) {
  var db = new_store(), rng = random.new(seed)
  var ids = List.filled_by(24, id => id)
  match rng.below(3) {
    0 => ids.reverse()
    1 => rng.shuffle(edit ids)
    else => {}
  }

  longest = [1500, 3000, 9000][rng.below(3)]
  for done, id in ids {
    key = key_of(id, [0, longest, longest][rng.below(3)])
    apply(edit db, [Edit { key, value: List.filled(rng.below(4000), u8(1)) }])
    expect 2.pow(height(db, root_page)) <= done + 1
  }
}

test "long keys that arrive in falling order take few pages" {
  var db = new_store()
  for id in reverse 0..40 {
    apply(edit db, [Edit { key: key_of(id, 1400), value: ['x'] }])
  }

  expect db.page_count() <= 2 * 40
}

test "a small edit in a large page logs only a little" {
  var db = new_store()
  set_all(edit db, 100, List.filled(30, u8(1)))
  log_end = db.index.log_end
  apply(edit db, [Edit { key: key_of(0, 1), value: ['x'] }])
  expect db.index.log_end - log_end < 120
}

test "a lost page takes only its own keys with it" {
  var db = new_store()
  set_all(edit db, 3, List.filled(3000, u8(1)))
  Fs.files["db/pages"][2 * page.size] ^= 1
  Fs.files["db/log"][db.index.chains[2].head] ^= 1

  expect get(db, "001") fails Loss.broken_chain(:corrupt, _)
  expect get(db, "002") is not none
  var keys = List<List<u8>>()
  expect scan(db, KeyRange {}, entry => keys.push(entry.key)).size == 1
  expect keys == [key_of(0), key_of(2)]
}
