import system { FakeDisk }
import ../helpers { Listener, put_back, read_text, two_pages, write_text }

with Operator = Listener {}, Fs, Disk, FileInfo, FileControl = FakeDisk.new()

test "a crash while writing a page whose chain is broken doesn't lose it" {
  position = two_pages().index.chains[0].head
  Fs.files["db/log"][position] ^= 1
  stale = copy Fs.files
  var db = open("db")
  write_text(edit db, 0, "newest")
  _ = take db

  put_back("index pages", stale)
  expect read_text(open("db"), 0) == "newest"
  expect Operator.events is [:chain_broken(_), :index_caught_up(1), :repaired(_)]
}

test "a lost page can be given up, but not one that's ahead" {
  var db = two_pages()
  helpers.lose_page(db, 1)
  db.commit(Map.of_pairs([(u32(1), copy "anew".bytes)]), given_up: Set.of([u32(1)]))
  expect read_text(db, 1) == "anew" and db.chain_break(1) is none

  db.pages.write(1, Page { number: 1, version: 3, content: ['x'] }.encode())
  expect db.commit(Map.of_pairs([(u32(1), copy "again".bytes)]), given_up: Set.of([
    u32(1),
  ])) fails Loss.ahead_of_log(1, 3)
}

test "a page that's ahead isn't written over, even if the index has it as free or not at all" {
  number = each(u32(1), 2)
  var db = two_pages()
  write_text(edit db, 1, "")
  stale = copy Fs.files
  write_text(edit db, number, "saved")
  version = db.read(number).version
  _ = take db

  put_back("index log", stale)
  files = copy Fs.files
  db = open("db")
  expect write_text(edit db, number, "later") fails Loss.ahead_of_log(number, version)
  expect Fs.files == files

  write_text(edit db, 0, "later")
  expect read_text(db, 0) == "later"
}

test "a free or a new page that's ahead isn't written over because a read of it fails" {
  (number, failures) = each((u32(1), 1), (2, 1), (2, 1000))
  var db = two_pages()
  write_text(edit db, 1, "")
  stale = copy Fs.files
  write_text(edit db, number, "saved")
  _ = take db

  put_back("index log", stale)
  files = copy Fs.files
  db = open("db")
  with Disk = helpers.FalteringDisk("pages", 0, failures) {
    expect write_text(edit db, number, "later") fails
  }

  expect Fs.files == files
}

test "a stray copy of another page doesn't stop a new page from taking its place" {
  var db = two_pages()
  db.pages.write(2, db.pages.read(0))
  write_text(edit db, 2, "new")
  expect read_text(db, 2) == "new"
}
