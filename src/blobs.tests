import system { FakeDisk }
import ./events { Operator }
import ./helpers { Listener, new_store }

with Operator = Listener {}, Fs, Disk, FileInfo, FileControl = FakeDisk.new()

fn bytes_of_size(size: Size) -> List<u8> { List.filled_by(size, at => u8(at % 251)) }

// Saves a blob of this size, checks that it reads back, and returns its pages.
fn save(edit db: Store, old_pages: [PageNumber], size: Size) -> List<PageNumber> {
  var draft = Draft(db)
  first = draft.write(old_pages, bytes_of_size(size))
  db.commit(draft.contents)
  blob = read(db, first)
  expect blob.bytes == bytes_of_size(size)
  blob.pages
}

test "a blob grows and shrinks, and the pages that it frees are reused" {
  var db = new_store()
  expect save(edit db, [], bytes_per_page) == [0]
  expect save(edit db, [0], 2 * bytes_per_page + 1) == [0, 1, 2]
  expect save(edit db, [0, 1, 2], 1) == [0]
  expect save(edit db, [], 3 * bytes_per_page) == [1, 2, 3]
}

test "a free page that's lost doesn't stop a write" {
  var db = new_store()
  _ = save(edit db, [], bytes_per_page + 1)
  _ = save(edit db, [0, 1], 1)
  Fs.files["db/pages"][page.size] ^= 1
  Fs.files["db/log"][db.index.chains[1].head] ^= 1
  _ = take db
  var reopened = store.open("db")
  expect save(edit reopened, [], 5) == [1]
}

fn marks_of(db: Store, pages: [PageNumber]) -> List<Mark> {
  pages.filter_map(number => piece_in(db.read(number).content)?.mark)
}

test "an unmarked blob still reads, and is marked when it's next written" {
  var db = new_store()
  bytes = bytes_of_size(bytes_per_page + 1)
  var contents = Map<PageNumber, Content>()
  contents[0] = concat([u32(1).le_bytes(), bytes[..bytes_per_page]])
  contents[1] = concat([u32(0).le_bytes(), bytes[bytes_per_page..]])
  db.commit(contents)
  expect read(db, 0) == Blob { pages: [0, 1], bytes }
  expect marks_of(db, [0, 1]) == [:unmarked, :unmarked]

  expect save(edit db, [0, 1], bytes.size) == [0, 1]
  expect marks_of(db, [0, 1]) == [:first, :later]
}
