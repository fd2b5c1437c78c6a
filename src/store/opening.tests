import file_details
import system { FakeDisk }
import ../helpers { Listener, put_back, read_text, two_pages, write_text }

with Operator = Listener {}, Fs, Disk, FileInfo, FileControl = FakeDisk.new()

test "a damaged or missing index is rebuilt from the log" {
  _ = two_pages()
  healthy = copy Fs.files["db/index"]
  if each(true, false) { Fs.files["db/index"][20] ^= 1 } else { io.remove("db/index") }
  expect read_text(open("db"), 0) == "one two three"
  expect Fs.files["db/index"] == healthy and Operator.events == [:index_rebuilt]
}

test "an index that the disk won't read is rebuilt" {
  _ = two_pages()
  Fs.read.answer_next(:failed(:other))
  expect read_text(open("db"), 0) == "one two three" and Operator.events == [:index_rebuilt]
}

test "a store opens if the disk won't read the log's header" {
  _ = two_pages()
  Disk.read_at.answer_next(:failed(:other))
  expect read_text(open("db"), 0) == "one two three" and Operator.events == [:log_damaged]
}

test "a store whose log is missing or outdated still reads and writes" {
  stale = files_before_a_commit()
  if each(true, false) { put_back("log", stale) } else { io.remove("db/log") }
  var db = open("db")
  expect Operator.events == [:log_damaged]
  write_text(edit db, 1, "later")
  _ = take db
  reopened = open("db")
  expect read_text(reopened, 0) == "newest" and read_text(reopened, 1) == "later"
}

test "an index or a log from before compacting doesn't undo later commits" {
  var db = two_pages()
  (name, event) = each(("index", events.Event.index_rebuilt), ("log", events.Event.log_damaged))
  stale = copy Fs.files
  db.compact()
  write_text(edit db, 0, "newest")
  _ = take db
  put_back(name, stale)
  expect read_text(open("db"), 0) == "newest"
  expect Operator.events.first() == event
}

test "a commit goes to the store that was opened, even once another has its name" {
  create("new", 4)
  var db = two_pages()
  file_details.make_symlink("db", at: "current")
  _ = take db
  db = open("current")
  io.remove("current")
  file_details.make_symlink("new", at: "current")

  other = ["log", "index"].map(name => io.read("new/{name}"))
  write_text(edit db, 0, "newest")
  _ = take db
  expect ["log", "index"].map(name => io.read("new/{name}")) == other
  expect read_text(open("db"), 0) == "newest" and Operator.events == []
}

test "a store's file may be a link to another place in its folder, even once that's lost" {
  name = each("pages", "log", "index")
  _ = two_pages()
  io.make_folders("db/fast")
  io.rename("db/{name}", "db/fast/{name}")
  file_details.make_symlink_below(io.Folder.open_to_edit("db"), at: name, to: "fast/{name}")
  if each(true, false) { io.remove("db/fast/{name}") }

  var db = open("db")
  write_text(edit db, 0, "newest")
  db.compact()
  _ = take db
  expect read_text(open("db"), 0) == "newest" and Fs.files.has("db/fast/{name}")
  expect io.stat_no_follow("db/{name}")?.kind == :link
}
