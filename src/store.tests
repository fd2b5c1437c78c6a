import file_details
import random
import system { FakeDisk }
import ./helpers { Files, Listener, new_store, put_back, read_text, two_pages, write_text }

with Operator = Listener {}, Fs, Disk, FileInfo, FileControl = FakeDisk.new()

test "pages read back after the store is opened again" {
  _ = two_pages()
  reopened = open("db")
  expect read_text(reopened, 0) == "one two three" and read_text(reopened, 1) == "other"
  expect Operator.events == []
}

test "a store is made only once, and isn't made by opening it" {
  expect open("db") fails StoreError.not_a_store
  create("db", 4)
  expect create("db", 4) fails StoreError.already_exists
}

test "a new store outlasts a power cut" {
  create("db", 4)
  made = copy Fs.files
  Disk.restart(each(0..10))
  expect Fs.files == made
}

test "a damaged page is rebuilt on disk, and reported once" {
  db = two_pages()
  healthy = copy Fs.files["db/pages"]
  Fs.files["db/pages"][30] ^= 1
  for _ in 0..2 { expect read_text(db, 0) == "one two three" }
  expect Fs.files["db/pages"] == healthy
  expect Operator.events
    == [:repaired(Repair { number: 0, damage: :corrupt, version: 3, changes: 2 })]
}

test "a lost write is caught, wherever the chain stands against its limit" {
  limit = each(u32(0), 1, 3)
  var db = new_store(limit)
  write_text(edit db, 0, "version 1")
  for version in u32(2)..10 {
    stale = copy Fs.files["db/pages"]
    write_text(edit db, 0, "version {version}")
    healthy = replace(edit Fs.files["db/pages"], stale)
    expect read_text(db, 0) == "version {version}"
    expect Fs.files["db/pages"] == healthy
    changes = (version - 1) % (limit + 1)
    expect Operator.events.last()
      == :repaired(Repair { number: 0, damage: :outdated(version - 1), version, changes })
  }
}

test "a page that the disk won't read is rebuilt" {
  db = two_pages()
  Disk.read_at.answer_next(:failed(:other))
  expect read_text(db, 1) == "other"
  expect Operator.events is [:repaired(Repair { damage: :refused, .. })]
}

test "a rebuilt page is served even if it can't be written back" {
  db = two_pages()
  Fs.files["db/pages"][30] ^= 1
  Disk.write_at.answer_next(:failed(:other))
  expect read_text(db, 0) == "one two three"
  expect Operator.events is [:repaired(_), :write_deferred(_)]
}

test "a page that was committed or repaired needs no repair after a power cut" {
  var db = two_pages()
  if each(true, false) {
    write_text(edit db, 0, "newest")
  } else {
    db.pages.write(0, List.filled(page.size, u8(0)))
    db.pages.sync()
    _ = db.read(0)
  }

  _ = take db
  written = copy Fs.files
  Disk.restart(each(0..10))
  expect Fs.files == written
}

test "a broken chain is reported, and other pages are still repaired" {
  db = two_pages()
  link = db.links(0)[each(0..3)]
  Fs.files["db/log"][link.position + 12] ^= 1
  Fs.files["db/pages"].fill(0)
  version = link.record.stamp.version
  broken = Break { number: 0, version, position: link.position, cause: :no_record }
  expect (read_text(db, 0) catch e { "{e}" }) == "{Loss.broken_chain(:corrupt, broken)}"
  expect read_text(db, 1) == "other"
}

test "a page that's ahead of the index isn't rolled back" {
  db = two_pages()
  newer = Page { number: 0, version: 4, content: [] }.encode()
  db.pages.write(0, newer)
  expect db.read(0) fails Loss.ahead_of_log(0, 4)
  expect db.pages.read(0) == newer
}

// Returns the files as they were before one more commit to page 0.
fn files_before_a_commit() -> Files {
  var db = two_pages()
  files = copy Fs.files
  write_text(edit db, 0, "newest")
  files
}

// Expects the store not to open, and no file to be changed by the attempt.
fn expect_too_damaged_to_open() {
  damaged = copy Fs.files
  expect open("db") fails StoreError.index_and_log_lost
  expect Fs.files == damaged
}

test "a damaged or missing index is rebuilt from the log" {
  _ = two_pages()
  healthy = copy Fs.files["db/index"]
  if each(true, false) { Fs.files["db/index"][20] ^= 1 } else { io.remove("db/index") }
  expect read_text(open("db"), 0) == "one two three"
  expect Fs.files["db/index"] == healthy and Operator.events == [:index_rebuilt]
}

test "an outdated page is caught even if the index is just as outdated" {
  stale = files_before_a_commit()
  put_back("index pages", stale)
  expect read_text(open("db"), 0) == "newest"
  expect Operator.events is [:index_caught_up(1), :repaired(Repair { damage: :outdated(3), .. })]
}

test "a commit that was never synced outlasts a power cut once it has been recovered" {
  index = copy two_pages().index
  after = Page { number: 1, version: 2, content: copy "newest".bytes }
  var batch = Batch.at(index.header, index.log_end)
  _ = batch.add_record(chain.image_record(after, index.chains[1].head))
  batch.end_commit()
  io.open_to_write("db/log").add(batch.drain())

  expect read_text(open("db"), 1) == "newest"
  recovered = copy Fs.files
  Disk.restart(each(0..10))
  expect Fs.files == recovered
}

test "whatever became of a commit's sync, the log rebuilds all that's served after it" (seed: u32) {
  var rng = random.new(seed), db = two_pages()
  number = u32(rng.below(3))
  entry = copy db.index.chains.get(number)
  version = (entry?.stamp.version else 0) + 1
  after = Page { number, version, content: rng.bytes(each(10, 1000, page.capacity)) }
  var batch = Batch.at(db.index.header, db.index.log_end)
  _ = batch.add_record(chain.image_record(after, entry?.head))
  batch.end_commit()
  _ = take db

  // The writer is killed before its sync, or just after that has succeeded or failed.
  log = io.open_to_write("db/log")
  log.add(batch.drain())
  if each(true, false) {
    Fs.failing_syncs = each(0, 1)
    log.sync() catch _ {}
  }

  db = open("db")
  if rng.chance(0.5) { write_text(edit db, 1, "later") }
  served = copy Fs.files["db/pages"]
  _ = take db

  Disk.restart(rng.below(10))
  io.remove("db/pages")
  db = open("db")
  expect db.scrub().lost == 0
  expect Fs.files["db/pages"] == served
}

test "a commit is recovered even if the disk has no room to copy the log" {
  stale = files_before_a_commit()
  put_back("index pages", stale)
  Fs.free_bytes = 0
  expect read_text(open("db"), 0) == "newest"
  expect Operator.events is [:log_not_rewritten(_), :index_caught_up(1), :repaired(_), ..]
}

test "an unfinished commit is dropped" {
  stale = files_before_a_commit()
  put_back("index pages", stale)
  _ = Fs.files["db/log"].pop()
  expect read_text(open("db"), 0) == "one two three"
  expect Fs.files == stale and Operator.events == [:dropped_unfinished_commit]
}

test "a damaged commit isn't dropped if the index is outdated or missing too" {
  stale = files_before_a_commit()
  Fs.files["db/index"] = each(stale["db/index"], [])
  Fs.files["db/log"][stale["db/log"].size + 12] ^= 1
  expect_too_damaged_to_open()
}

test "a damaged commit isn't dropped if a whole one follows it, whichever byte is damaged" {
  stale = files_before_a_commit()
  damaged_end = Fs.files["db/log"].size
  var db = open("db")
  write_text(edit db, 1, "later")
  _ = take db

  put_back("index pages", stale)
  at = each(stale["db/log"].size..damaged_end)
  Fs.files["db/log"][at] ^= 1
  expect_too_damaged_to_open()
}

test "a compacted log's images are never taken for an unfinished commit" {
  var db = two_pages()
  stale = copy Fs.files
  db.compact()
  first_image_at = db.index.chains[0].head
  _ = take db

  put_back("index", stale)
  Fs.files["db/pages"].fill(0)
  if each(true, false) {
    Fs.files["db/log"][first_image_at] ^= 1
  } else {
    Fs.files["db/log"].truncate(first_image_at)
  }

  expect_too_damaged_to_open()
}

test "an index isn't rebuilt from a log that's older than a page" {
  var db = two_pages()
  stale = copy Fs.files
  write_text(edit db, each(u32(0), 1, 2), "newest")  // Page 2 is a new one.
  _ = take db

  put_back("log", stale)
  io.remove("db/index")
  expect_too_damaged_to_open()
}

test "a bad page doesn't hide a later one that's ahead" {
  db = two_pages()
  db.pages.write(1, Page { number: 1, version: 2, content: [] }.encode())
  if each(true, false) {
    Fs.files["db/pages"][30] ^= 1
  } else {
    Disk.read_at.answer_next(:failed(:other))
  }

  expect db.has_page_ahead()
}

test "without an index, a damaged commit isn't dropped even if no page shows it" {
  stale = files_before_a_commit()
  io.remove("db/index")
  put_back("pages", stale)
  Fs.files["db/log"][stale["db/log"].size + 12] ^= 1
  expect_too_damaged_to_open()
}

test "a store opens if the disk won't read the log's header" {
  _ = two_pages()
  Disk.read_at.answer_next(:failed(:other))
  expect read_text(open("db"), 0) == "one two three" and Operator.events == [:log_damaged]
}

test "an index that the disk won't read is rebuilt" {
  _ = two_pages()
  Fs.read.answer_next(:failed(:other))
  expect read_text(open("db"), 0) == "one two three" and Operator.events == [:index_rebuilt]
}

test "a whole commit is refused if one of its records doesn't follow from the index" {
  var db = two_pages()
  skips_a_version = each(0, 1)
  var batch = Batch.at(db.index.header, db.index.log_end)
  for number, entry in db.index.chains {
    version = entry.stamp.version + (if number == skips_a_version { 2 } else { 1 })
    after = Page { number: entry.stamp.number, version, content: ['x'] }
    _ = batch.add_record(chain.image_record(after, entry.head))
  }

  batch.end_commit()
  db.log.append(batch)
  _ = take db

  expect_too_damaged_to_open()
  expect Operator.events == []
}

test "a page that recovery finds lost is reported, and the store still opens" {
  stale = files_before_a_commit()
  image_at = open("db").links(0)[0].position
  put_back("index pages", stale)
  Fs.files["db/log"][image_at] ^= 1

  db = open("db")
  expect Operator.events is [:index_caught_up(1), :lost(:broken_chain(:outdated(3), _))]
  expect db.read(0) fails Loss.broken_chain(:outdated(3), _)
  expect read_text(db, 1) == "other"
}

test "a page that's ahead isn't written over, even if the index has it as free or not at all" {
  number = each(u32(1), 2)
  var db = two_pages()
  write_text(edit db, 1, "")
  stale = copy Fs.files
  write_text(edit db, number, "saved")
  version = db.read(number).version
  _ = take db

  put_back("index log", stale)
  files = copy Fs.files
  db = open("db")
  expect write_text(edit db, number, "later") fails Loss.ahead_of_log(number, version)
  expect Fs.files == files

  write_text(edit db, 0, "later")
  expect read_text(db, 0) == "later"
}

test "a stray copy of another page doesn't stop a new page from taking its place" {
  var db = two_pages()
  db.pages.write(2, db.pages.read(0))
  write_text(edit db, 2, "new")
  expect read_text(db, 2) == "new"
}

test "a store whose log is missing or outdated still reads and writes" {
  stale = files_before_a_commit()
  if each(true, false) { put_back("log", stale) } else { io.remove("db/log") }
  var db = open("db")
  expect Operator.events == [:log_damaged]
  write_text(edit db, 1, "later")
  _ = take db
  reopened = open("db")
  expect read_text(reopened, 0) == "newest" and read_text(reopened, 1) == "later"
}

test "the log alone is enough to get every page back" {
  _ = two_pages()
  healthy = copy Fs.files
  io.remove("db/index")
  io.remove("db/pages")
  _ = open("db")
  expect Fs.files == healthy
}

test "compacting saves images of sound pages only, and chains go on from them" {
  var db = two_pages()
  Fs.files["db/pages"][30] ^= 1
  db.compact()
  expect db.index.chains.all(entry => entry.length == 0)
  write_text(edit db, 1, "later")
  healthy = replace(edit Fs.files["db/pages"], [])
  expect read_text(db, 0) == "one two three" and read_text(db, 1) == "later"
  expect Fs.files["db/pages"] == healthy
}

test "an index or a log from before compacting doesn't undo later commits" {
  var db = two_pages()
  (name, event) = each(("index", events.Event.index_rebuilt), ("log", events.Event.log_damaged))
  stale = copy Fs.files
  db.compact()
  write_text(edit db, 0, "newest")
  _ = take db
  put_back(name, stale)
  expect read_text(open("db"), 0) == "newest"
  expect Operator.events.first() == event
}

test "a longer log from before compacting isn't reported as an unfinished commit" {
  var db = two_pages()
  stale = copy Fs.files
  db.compact()
  _ = take db
  expect stale["db/log"].size > Fs.files["db/log"].size
  put_back("log", stale)
  expect read_text(open("db"), 0) == "one two three" and Operator.events == [:log_damaged]
}

test "a write doesn't spoil a compacted log whose header it couldn't read" {
  var db = two_pages()
  stale = copy Fs.files
  db.compact()
  _ = take db
  put_back("index", stale)  // As after a kill, between saving the log and the index.

  Disk.read_at.answer_next(:failed(:other))
  db = open("db")
  write_text(edit db, 1, "later") catch RefusedLog(_) {}
  _ = take db
  expect read_text(open("db"), 0) == "one two three"
}

test "a log that won't read isn't compacted away, since it may have later commits" {
  var db = two_pages()
  stale = copy Fs.files
  write_text(edit db, 0, "newest")
  db.compact()
  _ = take db
  put_back("index pages", stale)

  with Disk = helpers.FalteringDisk("log", 0, each(1, 1000)) {
    db = open("db")
    expect db.compact() fails RefusedLog { .. }
    _ = take db
  }

  expect read_text(open("db"), 0) == "newest"
}

test "without the log's header, a write goes ahead only if a record shows whose log it is" {
  var db = two_pages()
  after = Page { number: 2, version: 1, content: ['x'] }
  records = [chain.image_record(after, none)]
  for _ in 0..3 { Disk.read_at.answer_next(:failed(:other)) }  // The header, and both chains.
  expect db.save(records, [after]) fails RefusedLog { cause: io.Error { reason: :other, .. } }

  for _ in 0..2 { Disk.read_at.answer_next(:failed(:other)) }
  expect db.save(records, [after])
  expect read_text(db, 2) == "x"
}

// Each commit logs a whole page, so this passes the log's budget once.
fn churn(edit db: Store) {
  for round in 0..300 { write_text(edit db, 0, "{round % 10}".repeat(page.capacity)) }
}

test "a log that outgrows its budget is compacted" {
  var db = two_pages()
  churn(edit db)
  expect db.index.header.generation == 2 and Fs.files["db/log"].size < log_slack / 2
  expect Operator.events == []
}

test "the log's budget is three times the pages' size, and 1 MiB" {
  var db = two_pages(), largest = 0
  for round in 0..300 {
    write_text(edit db, 0, "{round % 10}".repeat(page.capacity))
    largest = max(largest, db.log.size())
  }

  // The commit that passes the budget logs a whole page, and under 100 bytes more.
  budget = 3 * 2 * 4096 + 1024 * 1024
  expect budget - page.capacity - 100 < largest < budget
}

test "the log is kept while a page is lost, and commits go on" {
  var db = two_pages()
  position = db.index.chains[1].head
  _ = take db
  Fs.files["db/log"][position] ^= 1
  Fs.files["db/pages"][page.size] ^= 1
  db = open("db")
  churn(edit db)
  expect db.index.header.generation == 1 and Operator.events is [:compaction_deferred(_)]
}

test "a scrub mends a page from its chain, and a chain from its page" {
  position = two_pages().index.chains[1].head
  Fs.files["db/log"][position] ^= 1
  Fs.files["db/pages"][0] ^= 1
  var db = open("db")
  expect db.scrub() == Scrubbed { repaired: 1, reimaged: 1 }
  expect db.scrub() == Scrubbed { sound: 2 }
  expect Operator.events is [:repaired(_), :chain_broken(Break { number: 1, .. }), :log_replaced]
}

test "a lost page doesn't stop a scrub from mending another page's chain" {
  heads = two_pages().index.chains.map(entry => entry.head)
  for head in heads { Fs.files["db/log"][head] ^= 1 }
  Fs.files["db/pages"][0] ^= 1
  var db = open("db")
  expect db.scrub() == Scrubbed { reimaged: 1, lost: 1 }
  Fs.files["db/pages"][page.size] ^= 1
  expect read_text(db, 1) == "other"
}

test "whichever write fails, a scrub counts a page as mended only if it lasts" {
  position = two_pages().index.chains[1].head
  Fs.files["db/log"][position] ^= 1
  var db = open("db")
  db.pages.write(0, List.filled(page.size, u8(0)))
  db.pages.sync()

  Fs.failing_changes = [each(0..20)]
  counts = db.scrub() catch io.Error(_) { return }
  Fs.failing_changes = []
  _ = take db
  Disk.restart(0)

  db = open("db")
  well = [u32(0), 1].count(number => db.check(number) is :sound(_))
  expect counts.sound + counts.repaired + counts.reimaged <= well
}

test "whichever byte of the log is damaged, a scrub makes it whole" {
  set_time_limit(120s)
  _ = two_pages()
  healthy = copy Fs.files
  for at in 0..healthy["db/log"].size {
    for name, bytes in healthy { Fs.files[name] = bytes }
    Fs.files["db/log"][at] ^= 1
    var db = open("db")
    expect db.scrub().lost == 0
    _ = take db

    for name in ["db/index", "db/pages"] { Fs.files[name] = [] }
    reopened = open("db")
    expect read_text(reopened, 0) == "one two three" and read_text(reopened, 1) == "other"
  }
}

test "a crash while writing a page whose chain is broken doesn't lose it" {
  position = two_pages().index.chains[0].head
  Fs.files["db/log"][position] ^= 1
  stale = copy Fs.files
  var db = open("db")
  write_text(edit db, 0, "newest")
  _ = take db

  put_back("index pages", stale)
  expect read_text(open("db"), 0) == "newest"
  expect Operator.events is [:chain_broken(_), :index_caught_up(1), :repaired(_)]
}

test "a lost page can be given up, but not one that's ahead" {
  var db = two_pages()
  helpers.lose_page(db, 1)
  db.commit(Map.of_pairs([(u32(1), copy "anew".bytes)]), given_up: Set.of([u32(1)]))
  expect read_text(db, 1) == "anew" and db.chain_break(1) is none

  db.pages.write(1, Page { number: 1, version: 3, content: ['x'] }.encode())
  expect db.commit(Map.of_pairs([(u32(1), copy "again".bytes)]), given_up: Set.of([
    u32(1),
  ])) fails Loss.ahead_of_log(1, 3)
}

test "a commit goes to the store that was opened, even once another has its name" {
  create("new", 4)
  var db = two_pages()
  file_details.make_symlink("db", at: "current")
  _ = take db
  db = open("current")
  io.remove("current")
  file_details.make_symlink("new", at: "current")

  other = ["log", "index"].map(name => io.read("new/{name}"))
  write_text(edit db, 0, "newest")
  _ = take db
  expect ["log", "index"].map(name => io.read("new/{name}")) == other
  expect read_text(open("db"), 0) == "newest" and Operator.events == []
}

test "a store's file may be a link to another place in its folder, even once that's lost" {
  name = each("pages", "log", "index")
  _ = two_pages()
  io.make_folders("db/fast")
  io.rename("db/{name}", "db/fast/{name}")
  file_details.make_symlink_below(io.Folder.open_to_edit("db"), at: name, to: "fast/{name}")
  if each(true, false) { io.remove("db/fast/{name}") }

  var db = open("db")
  write_text(edit db, 0, "newest")
  db.compact()
  _ = take db
  expect read_text(open("db"), 0) == "newest" and Fs.files.has("db/fast/{name}")
  expect io.stat_no_follow("db/{name}")?.kind == :link
}

test "a page that still won't read is served from its chain, and only a change writes over it" {
  var db = two_pages()
  Fs.files["db/pages"][30] ^= 1
  damaged = copy Fs.files["db/pages"]
  with Disk = helpers.FalteringDisk("pages", 0, 1000) {
    expect read_text(db, 0) == "one two three"
    expect Operator.events is [:repaired(Repair { damage: :refused, .. }), :refused_page_kept(0)]
    expect db.scrub() == Scrubbed { unwritten: 2, refused: 2 }
    expect Fs.files["db/pages"] == damaged
    write_text(edit db, 0, "newest")
    write_text(edit db, 2, "new")
  }

  expect db.scrub() == Scrubbed { sound: 3 }
}

test "a free or a new page that's ahead isn't written over because a read of it fails" {
  (number, failures) = each((u32(1), 1), (2, 1), (2, 1000))
  var db = two_pages()
  write_text(edit db, 1, "")
  stale = copy Fs.files
  write_text(edit db, number, "saved")
  _ = take db

  put_back("index log", stale)
  files = copy Fs.files
  db = open("db")
  with Disk = helpers.FalteringDisk("pages", 0, failures) {
    expect write_text(edit db, number, "later") fails
  }

  expect Fs.files == files
}

fn sync_count() -> Int { Disk.sync.calls.size + Disk.sync_yielding.calls.size }

test "recovering a killed commit, or scrubbing, takes a few syncs and reports each repair" {
  var db = new_store()
  index = copy Fs.files["db/index"]
  db.commit(Map.of_pairs(List.filled_by(100, at => (u32(at), copy "page {at}".bytes))))
  _ = take db
  healthy = replace(edit Fs.files["db/pages"], [])
  if each(true, false) { Fs.files["db/index"] = index }

  earlier_syncs = sync_count()
  db = open("db")
  _ = db.scrub()
  expect sync_count() - earlier_syncs < 20
  expect Operator.events.count(event => event is :repaired(_)) == 100
  _ = take db
  Disk.restart(0)
  expect Fs.files["db/pages"] == healthy
}
