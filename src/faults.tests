import system { FakeDisk }
import ./events { Loss, Repair }
import ./helpers { Listener, new_store, read_text, two_pages, write_text }
import ./page { Damage }
import ./replays

with Operator = Listener {}, Fs, Disk, FileInfo, FileControl = FakeDisk.new()

test "each fault in a page is caught for what it is, and repaired byte for byte" {
  (fault, damage) = each(
    (Fault.flip, Damage.corrupt),
    (:zero, :corrupt),
    (:tear, :corrupt),
    (:misdirect, :misplaced(1)),
    (:stale, :outdated(2)),
  )
  db = two_pages()
  healthy = copy Fs.files["db/pages"]
  var rng = random.new(1)
  inject(db, fault, 0, edit rng)
  expect read_text(db, 0) == "one two three" and Fs.files["db/pages"] == healthy
  expect Operator.events.last() == :repaired(Repair { number: 0, damage, version: 3, changes: 2 })
}

test "the version before a fresh image can be put back, but not one before the first" {
  var db = new_store(chain_limit: 0), rng = random.new(1)
  write_text(edit db, 0, "first")
  expect inject(db, :stale, 0, edit rng) fails CannotInject.no_earlier_version
  expect inject(db, :misdirect, 0, edit rng) fails CannotInject.no_neighbor
  first = copy Fs.files["db/pages"]
  write_text(edit db, 0, "second")
  inject(db, :stale, 0, edit rng)
  expect Fs.files["db/pages"] == first
}

test "a page's last good copy is destroyed only if that's allowed" {
  (first, second) = each((Fault.flip, Fault.image), (:record, :zero))
  db = two_pages()
  var rng = random.new(1)
  inject(db, first, 0, edit rng)
  files = copy Fs.files
  expect inject(db, second, 0, edit rng) fails CannotInject.would_lose_page
  expect Fs.files == files
  inject(db, second, 0, edit rng, allows_loss: true)
  expect db.read(0) fails Loss.broken_chain(:corrupt, _)
}

test "a page that's ahead of its chain is its own last good copy" {
  db = two_pages()
  db.pages.write(0, Page { number: 0, version: 4, content: ['x'] }.encode())
  files = copy Fs.files
  var rng = random.new(1)
  expect inject(db, each(Fault.all), 0, edit rng) fails CannotInject.would_lose_page
  expect Fs.files == files
}

test "a drill repairs each fault, and leaves the files as they were" (seed: u32) {
  db = two_pages()
  files = copy Fs.files
  var rng = random.new(seed)
  expect drill(db, 10, edit rng) == 10
  expect Operator.events.count(event => event is :repaired(_)) == 10
  expect Fs.files == files
}

test "a drill doesn't count a page whose rebuilt bytes never reached the disk" (seed: u32) {
  db = two_pages()
  healthy = copy Fs.files["db/pages"]
  var rng = random.new(seed)

  // Each round writes the fault and then the repair, so this fails the third round's repair.
  exact = simulate(replay: replays.failed_page_write(6), () => drill(db, 3, edit rng))
  expect exact == 2
  expect Fs.files["db/pages"].size == healthy.size and Fs.files["db/pages"] != healthy
}

test "a drill stops short of a page whose chain is broken" {
  var db = new_store(), rng = random.new(1)
  expect drill(db, 1, edit rng) fails CannotInject.no_pages
  write_text(edit db, 0, "only")
  inject(db, :image, 0, edit rng)
  expect drill(db, 1, edit rng) fails CannotInject.would_lose_page
  expect read_text(db, 0) == "only"
}
