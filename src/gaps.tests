import io
import system { FakeDisk }
import ./helpers { Listener, lose_page, new_store }
import ./node { Edit }

with Operator = Listener {}, Fs, Disk, FileInfo, FileControl = FakeDisk.new()

const long_gap = KeyRange { from: ['b'], to: List.filled(5000, u8('c')) }

// The root is page 0, and the record is in pages 1 to 3.
fn store_with_gap() -> Store {
  var db = new_store()
  catalog.apply(edit db, [Edit { key: ['a'], value: ['1'] }])
  expect read(db) == []
  var draft = Draft(db)
  write(edit draft, [long_gap])
  db.commit(draft.contents)
  db
}

test "gaps outlast compacting, and the loss of any one file" {
  var db = store_with_gap()
  if each(true, false) { db.compact() }
  _ = take db
  io.remove("db/{each("pages", "log", "index")}")
  expect read(store.open("db")) == [long_gap]
}

test "gaps are known without the root" {
  db = store_with_gap()
  lose_page(db, 0)
  expect read(db) == [long_gap]
}

test "if any page of the record is lost, every key is in a gap" {
  db = store_with_gap()
  lose_page(db, each(u32(1), 2, 3))
  expect read(db) == [KeyRange {}] and Operator.events.last() is some(:lost(_))
}

test "clearing frees all of the record's pages, even if they're lost" {
  var db = store_with_gap()
  for number in u32(1)..=3 {
    if each(true, false) { lose_page(db, number) }
  }

  for _ in 0..2 { clear(edit db) }
  expect read(db) == [] and catalog.get(db, "a") == some(['1'])
  for number in u32(1)..=3 { expect db.is_empty_page(number) }
  expect db.scrub() == store.Scrubbed { sound: 4 }
}

test "clearing gives up no lost page of the tree" {
  var db = store_with_gap()
  lose_page(db, 0)
  if each(true, false) {
    clear(edit db)
  } else {
    lose_page(db, 1)
    expect clear(edit db) fails events.Loss.broken_chain(_, _)
  }

  expect catalog.get(db, "a") fails events.Loss.broken_chain(_, _)
}
