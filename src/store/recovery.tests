import random
import system { FakeDisk }
import ../helpers { Listener, put_back, read_text, two_pages, write_text }

with Operator = Listener {}, Fs, Disk, FileInfo, FileControl = FakeDisk.new()

test "an outdated page is caught even if the index is just as outdated" {
  stale = files_before_a_commit()
  put_back("index pages", stale)
  expect read_text(open("db"), 0) == "newest"
  expect Operator.events is [:index_caught_up(1), :repaired(Repair { damage: :outdated(3), .. })]
}

test "the log alone is enough to get every page back" {
  _ = two_pages()
  healthy = copy Fs.files
  io.remove("db/index")
  io.remove("db/pages")
  _ = open("db")
  expect Fs.files == healthy
}

test "a commit that was never synced outlasts a power cut once it has been recovered" {
  index = copy two_pages().index
  after = Page { number: 1, version: 2, content: copy "newest".bytes }
  var batch = Batch.at(index.header, index.log_end)
  _ = batch.add_record(chain.image_record(after, index.chains[1].head))
  batch.end_commit()
  io.open_to_write("db/log").add(batch.drain())

  expect read_text(open("db"), 1) == "newest"
  recovered = copy Fs.files
  Disk.restart(each(0..10))
  expect Fs.files == recovered
}

test "whatever became of a commit's sync, the log rebuilds all that's served after it" (seed: u32) {
  var rng = random.new(seed), db = two_pages()
  number = u32(rng.below(3))
  entry = copy db.index.chains.get(number)
  version = (entry?.stamp.version else 0) + 1
  after = Page { number, version, content: rng.bytes(each(10, 1000, page.capacity)) }
  var batch = Batch.at(db.index.header, db.index.log_end)
  _ = batch.add_record(chain.image_record(after, entry?.head))
  batch.end_commit()
  _ = take db

  // The writer is killed before its sync, or just after that has succeeded or failed.
  log = io.open_to_write("db/log")
  log.add(batch.drain())
  if each(true, false) {
    Fs.failing_syncs = each(0, 1)
    log.sync() catch _ {}
  }

  db = open("db")
  if rng.chance(0.5) { write_text(edit db, 1, "later") }
  served = copy Fs.files["db/pages"]
  _ = take db

  Disk.restart(rng.below(10))
  io.remove("db/pages")
  db = open("db")
  expect db.scrub().lost == 0
  expect Fs.files["db/pages"] == served
}

test "a commit is recovered even if the disk has no room to copy the log" {
  stale = files_before_a_commit()
  put_back("index pages", stale)
  Fs.free_bytes = 0
  expect read_text(open("db"), 0) == "newest"
  expect Operator.events is [:log_not_rewritten(_), :index_caught_up(1), :repaired(_), ..]
}

test "a page that recovery finds lost is reported, and the store still opens" {
  stale = files_before_a_commit()
  image_at = open("db").links(0)[0].position
  put_back("index pages", stale)
  Fs.files["db/log"][image_at] ^= 1

  db = open("db")
  expect Operator.events is [:index_caught_up(1), :lost(:broken_chain(:outdated(3), _))]
  expect db.read(0) fails Loss.broken_chain(:outdated(3), _)
  expect read_text(db, 1) == "other"
}

test "an unfinished commit is dropped" {
  stale = files_before_a_commit()
  put_back("index pages", stale)
  _ = Fs.files["db/log"].pop()
  expect read_text(open("db"), 0) == "one two three"
  expect Fs.files == stale and Operator.events == [:dropped_unfinished_commit]
}

test "a longer log from before compacting isn't reported as an unfinished commit" {
  var db = two_pages()
  stale = copy Fs.files
  db.compact()
  _ = take db
  expect stale["db/log"].size > Fs.files["db/log"].size
  put_back("log", stale)
  expect read_text(open("db"), 0) == "one two three" and Operator.events == [:log_damaged]
}

test "a damaged commit isn't dropped if the index is outdated or missing too" {
  stale = files_before_a_commit()
  Fs.files["db/index"] = each(stale["db/index"], [])
  Fs.files["db/log"][stale["db/log"].size + 12] ^= 1
  expect_too_damaged_to_open()
}

test "a damaged commit isn't dropped if a whole one follows it, whichever byte is damaged" {
  stale = files_before_a_commit()
  damaged_end = Fs.files["db/log"].size
  var db = open("db")
  write_text(edit db, 1, "later")
  _ = take db

  put_back("index pages", stale)
  at = each(stale["db/log"].size..damaged_end)
  Fs.files["db/log"][at] ^= 1
  expect_too_damaged_to_open()
}

test "without an index, a damaged commit isn't dropped even if no page shows it" {
  stale = files_before_a_commit()
  io.remove("db/index")
  put_back("pages", stale)
  Fs.files["db/log"][stale["db/log"].size + 12] ^= 1
  expect_too_damaged_to_open()
}

test "a compacted log's images are never taken for an unfinished commit" {
  var db = two_pages()
  stale = copy Fs.files
  db.compact()
  first_image_at = db.index.chains[0].head
  _ = take db

  put_back("index", stale)
  Fs.files["db/pages"].fill(0)
  if each(true, false) {
    Fs.files["db/log"][first_image_at] ^= 1
  } else {
    Fs.files["db/log"].truncate(first_image_at)
  }

  expect_too_damaged_to_open()
}

test "an index isn't rebuilt from a log that's older than a page" {
  var db = two_pages()
  stale = copy Fs.files
  write_text(edit db, each(u32(0), 1, 2), "newest")  // Page 2 is a new one.
  _ = take db

  put_back("log", stale)
  io.remove("db/index")
  expect_too_damaged_to_open()
}

test "a whole commit is refused if one of its records doesn't follow from the index" {
  var db = two_pages()
  skips_a_version = each(0, 1)
  var batch = Batch.at(db.index.header, db.index.log_end)
  for number, entry in db.index.chains {
    version = entry.stamp.version + (if number == skips_a_version { 2 } else { 1 })
    after = Page { number: entry.stamp.number, version, content: ['x'] }
    _ = batch.add_record(chain.image_record(after, entry.head))
  }

  batch.end_commit()
  db.log.append(batch)
  _ = take db

  expect_too_damaged_to_open()
  expect Operator.events == []
}
