import system { FakeDisk }
import ../helpers { Listener, read_text, two_pages }

with Operator = Listener {}, Fs, Disk, FileInfo, FileControl = FakeDisk.new()

test "a scrub mends a page from its chain, and a chain from its page" {
  position = two_pages().index.chains[1].head
  Fs.files["db/log"][position] ^= 1
  Fs.files["db/pages"][0] ^= 1
  var db = open("db")
  expect db.scrub() == Scrubbed { repaired: 1, reimaged: 1 }
  expect db.scrub() == Scrubbed { sound: 2 }
  expect Operator.events is [:repaired(_), :chain_broken(Break { number: 1, .. }), :log_replaced]
}

test "a lost page doesn't stop a scrub from mending another page's chain" {
  heads = two_pages().index.chains.map(entry => entry.head)
  for head in heads { Fs.files["db/log"][head] ^= 1 }
  Fs.files["db/pages"][0] ^= 1
  var db = open("db")
  expect db.scrub() == Scrubbed { reimaged: 1, lost: 1 }
  Fs.files["db/pages"][page.size] ^= 1
  expect read_text(db, 1) == "other"
}

test "whichever write fails, a scrub counts a page as mended only if it lasts" {
  position = two_pages().index.chains[1].head
  Fs.files["db/log"][position] ^= 1
  var db = open("db")
  db.pages.write(0, List.filled(page.size, u8(0)))
  db.pages.sync()

  Fs.failing_changes = [each(0..20)]
  counts = db.scrub() catch io.Error(_) { return }
  Fs.failing_changes = []
  _ = take db
  Disk.restart(0)

  db = open("db")
  well = [u32(0), 1].count(number => db.check(number) is :sound(_))
  expect counts.sound + counts.repaired + counts.reimaged <= well
}

test "whichever byte of the log is damaged, a scrub makes it whole" {
  set_time_limit(120s)
  _ = two_pages()
  healthy = copy Fs.files
  for at in 0..healthy["db/log"].size {
    for name, bytes in healthy { Fs.files[name] = bytes }
    Fs.files["db/log"][at] ^= 1
    var db = open("db")
    expect db.scrub().lost == 0
    _ = take db

    for name in ["db/index", "db/pages"] { Fs.files[name] = [] }
    reopened = open("db")
    expect read_text(reopened, 0) == "one two three" and read_text(reopened, 1) == "other"
  }
}
