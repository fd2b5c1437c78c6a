// Each part of the store has its own tests, which can use the helpers here.
import system { FakeDisk }
import ./helpers { Files, Listener, read_text, two_pages, write_text }

with Operator = Listener {}, Fs, Disk, FileInfo, FileControl = FakeDisk.new()

// Returns the files as they were before one more commit to page 0.
fn files_before_a_commit() -> Files {
  var db = two_pages()
  files = copy Fs.files
  write_text(edit db, 0, "newest")
  files
}

// Expects the store not to open, and no file to be changed by the attempt.
fn expect_too_damaged_to_open() {
  damaged = copy Fs.files
  expect open("db") fails StoreError.index_and_log_lost
  expect Fs.files == damaged
}

test "pages read back after the store is opened again" {
  _ = two_pages()
  reopened = open("db")
  expect read_text(reopened, 0) == "one two three" and read_text(reopened, 1) == "other"
  expect Operator.events == []
}

test "a store is made only once, and isn't made by opening it" {
  expect open("db") fails StoreError.not_a_store
  create("db", 4)
  expect create("db", 4) fails StoreError.already_exists
}

test "a new store outlasts a power cut" {
  create("db", 4)
  made = copy Fs.files
  Disk.restart(each(0..10))
  expect Fs.files == made
}
