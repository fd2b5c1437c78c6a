import system { FakeDisk }
import ../helpers { Listener, read_text, two_pages, write_text }

with Operator = Listener {}, Fs, Disk, FileInfo, FileControl = FakeDisk.new()

// Each commit logs a whole page, so this passes the log's budget once.
fn churn(edit db: Store) {
  for round in 0..300 { write_text(edit db, 0, "{round % 10}".repeat(page.capacity)) }
}

test "compacting saves images of sound pages only, and chains go on from them" {
  var db = two_pages()
  Fs.files["db/pages"][30] ^= 1
  db.compact()
  expect db.index.chains.all(entry => entry.length == 0)
  write_text(edit db, 1, "later")
  healthy = replace(edit Fs.files["db/pages"], [])
  expect read_text(db, 0) == "one two three" and read_text(db, 1) == "later"
  expect Fs.files["db/pages"] == healthy
}

test "a log that outgrows its budget is compacted" {
  var db = two_pages()
  churn(edit db)
  expect db.index.header.generation == 2 and Fs.files["db/log"].size < log_slack / 2
  expect Operator.events == []
}

test "the log's budget is three times the pages' size, and 1 MiB" {
  var db = two_pages(), largest = 0
  for round in 0..300 {
    write_text(edit db, 0, "{round % 10}".repeat(page.capacity))
    largest = max(largest, db.log.size())
  }

  // The commit that passes the budget logs a whole page, and under 100 bytes more.
  budget = 3 * 2 * 4096 + 1024 * 1024
  expect budget - page.capacity - 100 < largest < budget
}

test "the log is kept while a page is lost, and commits go on" {
  var db = two_pages()
  position = db.index.chains[1].head
  _ = take db
  Fs.files["db/log"][position] ^= 1
  Fs.files["db/pages"][page.size] ^= 1
  db = open("db")
  churn(edit db)
  expect db.index.header.generation == 1 and Operator.events is [:compaction_deferred(_)]
}
