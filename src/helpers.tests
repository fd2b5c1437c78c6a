// What the tests of several modules share. Their store is in the folder db.
import io
import random
import system { Disk, FakeDisk, OpenFile }
import ./blobs
import ./catalog
import ./events { Event, Operator }
import ./faults { Fault }
import ./gaps
import ./key_ranges { KeyRange }
import ./node { Edit, Entry }
import ./page
import ./salvage
import ./store { Store }

with Fs, Disk, FileInfo, FileControl = FakeDisk.new()

pub shared type Listener { pub events: List<Event> = [] }

pub Listener is Operator {
  fn tell(edit self, event: Event) { @events.push(event) }
}

pub fn new_store(chain_limit: u32 = 4) -> Store {
  store.create("db", chain_limit)
  store.open("db")
}

pub fn write_text(edit target: Store, number: u32, text: Str) {
  target.commit(Map.of_pairs([(number, copy text.bytes)]))
}

pub fn read_text(source: Store, number: u32) -> Text { source.read(number).content.utf8_lossy() }

// Page 0 is at version 3, which is an image and two changes. Page 1 is at version 1.
pub fn two_pages() -> Store {
  var made = new_store()
  write_text(edit made, 0, "one")
  write_text(edit made, 1, "other")
  write_text(edit made, 0, "one two")
  write_text(edit made, 0, "one two three")
  made
}

pub fn entry(key: Str, value: Str) -> Entry {
  Entry { key: copy key.bytes, value: copy value.bytes }
}

// Expects no page to be lost.
pub fn all_rows(db: Store, range: KeyRange = KeyRange {}) -> List<Entry> {
  var found = List<Entry>()
  expect catalog.scan(db, range, row => found.push(row)) == []
  found
}

pub type Files = Map<Text, List<u8>>

// Restores the store's files that have these names, such as "index pages", from a copy of the disk.
pub fn put_back(names: Str, earlier: Files) {
  for name in names.words() { Fs.files["db/{name}"] = earlier["db/{name}"] }
}

// Destroys both the page and its chain.
pub fn lose_page(db: Store, number: u32, chain_fault: Fault = :record) {
  var rng = random.new(1)
  for fault in [chain_fault, :zero] {
    faults.inject(db, fault, number, edit rng, allows_loss: true)
  }
}

// Leaves the chosen pages as older versions of this program wrote them.
pub fn unmark(edit db: Store, is_chosen: fn(u32) -> Bool) {
  var contents = Map<u32, page.Content>()
  for number in 0..db.page_count() {
    if db.is_empty_page(number) or not is_chosen(number) { continue }
    contents[number] = db.read(number).content
    contents[number][3] &= 0x3f
  }

  db.commit(contents)
}

// Returns a long value for this key, whose row's last page holds just the `ending`.
pub fn forged_value(key: [u8], ending: [u8]) -> List<u8> {
  usual = List.filled(blobs.bytes_per_page, u8('x'))
  overhead = node.encode(:leaf, [Entry { key, value: usual }]).size - usual.size
  concat([usual[overhead % usual.size..], ending])
}

pub type Work = scan | put | scrub | salvage | compact | clear_gaps

pub fn try_work(work: Work) {
  _ = {
    var db = store.open("db")
    match work {
      :scan => _ = catalog.scan(db, KeyRange {}, _ => {})
      :put => catalog.apply(edit db, [Edit { key: ['z'], value: List.filled(3000, u8('z')) }])
      :scrub => _ = db.scrub()
      :salvage => _ = salvage.run(edit db)
      :compact => db.compact()
      :clear_gaps => gaps.clear(edit db)
    }
  } catch _ {}  // With the disk failing, it may fail in any way.
}

// Counts the reads of some files, and refuses those from `first` to before `end`.
pub type FalteringDisk { inodes: List<Int>, first: Int, end: Int, reads: Int = 0 }

pub fn FalteringDisk.new(names: Str, first: Int, end: Int) -> FalteringDisk {
  FalteringDisk {
    inodes: names.words().filter_map(name => io.stat("db/{name}")?.inode),
    first,
    end,
  }
}

pub FalteringDisk is Disk {
  forward open,
    open_like,
    open_to_change,
    open_above,
    save_target,
    draft,
    draft_in_turn,
    draft_like,
    create_to_replace,
    publish,
    copy_range,
    read_at_yielding,
    write_at,
    sync,
    sync_yielding,
    resize,
    reserve,
    truncate_and_reopen,
    size,
    stat_file,
    lock,
    is_locked,
    sync_parent,
    unlink,
    keep_open,
    free_space,
    close,
    real_path

  fn read_at(edit self, file: OpenFile, at: Int, edit into: [u8]) -> Disk.read_at {
    if Disk.stat_file(file) is :ok(found) and @inodes.has(found.inode) {
      @reads += 1
      if @first < @reads <= @end { return :failed(:other) }
    }

    Disk.read_at(file, at, edit into)
  }
}
