import system { FakeDisk }
import ../helpers { Listener, put_back, read_text, two_pages, write_text }

with Operator = Listener {}, Fs, Disk, FileInfo, FileControl = FakeDisk.new()

test "a bad page doesn't hide a later one that's ahead" {
  db = two_pages()
  db.pages.write(1, Page { number: 1, version: 2, content: [] }.encode())
  if each(true, false) {
    Fs.files["db/pages"][30] ^= 1
  } else {
    Disk.read_at.answer_next(:failed(:other))
  }

  expect db.has_page_ahead()
}

test "a write doesn't spoil a compacted log whose header it couldn't read" {
  var db = two_pages()
  stale = copy Fs.files
  db.compact()
  _ = take db
  put_back("index", stale)  // As after a kill, between saving the log and the index.

  Disk.read_at.answer_next(:failed(:other))
  db = open("db")
  write_text(edit db, 1, "later") catch RefusedLog(_) {}
  _ = take db
  expect read_text(open("db"), 0) == "one two three"
}

test "a log that won't read isn't compacted away, since it may have later commits" {
  var db = two_pages()
  stale = copy Fs.files
  write_text(edit db, 0, "newest")
  db.compact()
  _ = take db
  put_back("index pages", stale)

  with Disk = helpers.FalteringDisk("log", 0, each(1, 1000)) {
    db = open("db")
    expect db.compact() fails RefusedLog { .. }
    _ = take db
  }

  expect read_text(open("db"), 0) == "newest"
}

test "without the log's header, a write goes ahead only if a record shows whose log it is" {
  var db = two_pages()
  after = Page { number: 2, version: 1, content: ['x'] }
  records = [chain.image_record(after, none)]
  for _ in 0..3 { Disk.read_at.answer_next(:failed(:other)) }  // The header, and both chains.
  expect db.save(records, [after]) fails RefusedLog { cause: io.Error { reason: :other, .. } }

  for _ in 0..2 { Disk.read_at.answer_next(:failed(:other)) }
  expect db.save(records, [after])
  expect read_text(db, 2) == "x"
}
