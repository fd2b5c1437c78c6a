import system { FakeDisk }
import ../helpers { Listener, new_store, read_text, two_pages, write_text }

with Operator = Listener {}, Fs, Disk, FileInfo, FileControl = FakeDisk.new()

test "a damaged page is rebuilt on disk, and reported once" {
  db = two_pages()
  healthy = copy Fs.files["db/pages"]
  Fs.files["db/pages"][30] ^= 1
  for _ in 0..2 { expect read_text(db, 0) == "one two three" }
  expect Fs.files["db/pages"] == healthy
  expect Operator.events
    == [:repaired(Repair { number: 0, damage: :corrupt, version: 3, changes: 2 })]
}

test "a lost write is caught, wherever the chain stands against its limit" {
  limit = each(u32(0), 1, 3)
  var db = new_store(limit)
  write_text(edit db, 0, "version 1")
  for version in u32(2)..10 {
    stale = copy Fs.files["db/pages"]
    write_text(edit db, 0, "version {version}")
    healthy = replace(edit Fs.files["db/pages"], stale)
    expect read_text(db, 0) == "version {version}"
    expect Fs.files["db/pages"] == healthy
    changes = (version - 1) % (limit + 1)
    expect Operator.events.last()
      == :repaired(Repair { number: 0, damage: :outdated(version - 1), version, changes })
  }
}

test "a rebuilt page is served even if it can't be written back" {
  db = two_pages()
  Fs.files["db/pages"][30] ^= 1
  Disk.write_at.answer_next(:failed(:other))
  expect read_text(db, 0) == "one two three"
  expect Operator.events is [:repaired(_), :write_deferred(_)]
}

test "a broken chain is reported, and other pages are still repaired" {
  db = two_pages()
  link = db.links(0)[each(0..3)]
  Fs.files["db/log"][link.position + 12] ^= 1
  Fs.files["db/pages"].fill(0)
  version = link.record.stamp.version
  broken = Break { number: 0, version, position: link.position, cause: :no_record }
  expect (read_text(db, 0) catch e { "{e}" }) == "{Loss.broken_chain(:corrupt, broken)}"
  expect read_text(db, 1) == "other"
}

test "a page that's ahead of the index isn't rolled back" {
  db = two_pages()
  newer = Page { number: 0, version: 4, content: [] }.encode()
  db.pages.write(0, newer)
  expect db.read(0) fails Loss.ahead_of_log(0, 4)
  expect db.pages.read(0) == newer
}

test "a page that the disk won't read is rebuilt" {
  db = two_pages()
  Disk.read_at.answer_next(:failed(:other))
  expect read_text(db, 1) == "other"
  expect Operator.events is [:repaired(Repair { damage: :refused, .. })]
}

test "a page that still won't read is served from its chain, and only a change writes over it" {
  var db = two_pages()
  Fs.files["db/pages"][30] ^= 1
  damaged = copy Fs.files["db/pages"]
  with Disk = helpers.FalteringDisk("pages", 0, 1000) {
    expect read_text(db, 0) == "one two three"
    expect Operator.events is [:repaired(Repair { damage: :refused, .. }), :refused_page_kept(0)]
    expect db.scrub() == Scrubbed { unwritten: 2, refused: 2 }
    expect Fs.files["db/pages"] == damaged
    write_text(edit db, 0, "newest")
    write_text(edit db, 2, "new")
  }

  expect db.scrub() == Scrubbed { sound: 3 }
}
