import system { FakeDisk }
import ../helpers { Listener, new_store, two_pages, write_text }

with Operator = Listener {}, Fs, Disk, FileInfo, FileControl = FakeDisk.new()

fn sync_count() -> Int { Disk.sync.calls.size + Disk.sync_yielding.calls.size }

test "a page that was committed or repaired needs no repair after a power cut" {
  var db = two_pages()
  if each(true, false) {
    write_text(edit db, 0, "newest")
  } else {
    db.pages.write(0, List.filled(page.size, u8(0)))
    db.pages.sync()
    _ = db.read(0)
  }

  _ = take db
  written = copy Fs.files
  Disk.restart(each(0..10))
  expect Fs.files == written
}

test "recovering a killed commit, or scrubbing, takes a few syncs and reports each repair" {
  var db = new_store()
  index = copy Fs.files["db/index"]
  db.commit(Map.of_pairs(List.filled_by(100, at => (u32(at), copy "page {at}".bytes))))
  _ = take db
  healthy = replace(edit Fs.files["db/pages"], [])
  if each(true, false) { Fs.files["db/index"] = index }

  earlier_syncs = sync_count()
  db = open("db")
  _ = db.scrub()
  expect sync_count() - earlier_syncs < 20
  expect Operator.events.count(event => event is :repaired(_)) == 100
  _ = take db
  Disk.restart(0)
  expect Fs.files["db/pages"] == healthy
}
