import io
import system { FakeDisk }
import ./catalog
import ./helpers { Listener, lose_page, new_store }
import ./node { Edit }

with Operator = Listener {}, Fs, Disk, FileInfo, FileControl = FakeDisk.new()

const long_gap = KeyRange { from: ['b'], to: List.filled(5000, u8('c')) }

// The root is page 0, and the record is in pages 1 to 3.
fn store_with_gap() -> Store {
  var db = new_store()
  catalog.apply(edit db, [Edit { key: ['a'], value: ['1'] }])
  expect read(db) == []
  var draft = Draft(db)
  write(edit draft, [long_gap])
  db.commit(draft.contents)
  db
}

test "gaps outlast compacting, and the loss of any one file" {
  var db = store_with_gap()
  if each(true, false) { db.compact() }
  _ = take db
  io.remove("db/{each("pages", "log", "index")}")
  expect read(store.open("db")) == [long_gap]
}

test "gaps are known without the root" {
  db = store_with_gap()
  lose_page(db, 0)
  expect read(db) == [long_gap]
}

test "if any page of the record is lost, every key is in a gap" {
  db = store_with_gap()
  lose_page(db, each(u32(1), 2, 3))
  expect read(db) == [KeyRange {}] and Operator.events.last() is some(:lost(_))
}
