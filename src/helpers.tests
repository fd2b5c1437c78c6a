import io
import random
import system { Disk, OpenFile }
import ./blobs
import ./events { Event, Operator }
import ./faults
import ./node
import ./page
import ./store { Store }

pub shared type Listener { pub events: List<Event> = [] }

pub Listener is Operator {
  fn tell(edit self, event: Event) { @events.push(event) }
}

pub fn new_store(chain_limit: u32 = 4) -> Store {
  store.create("db", chain_limit)
  store.open("db")
}

pub fn write_text(edit target: Store, number: u32, text: Str) {
  target.commit(Map.of_pairs([(number, copy text.bytes)]))
}

pub fn read_text(source: Store, number: u32) -> Text { source.read(number).content.utf8_lossy() }

// Page 0 is at version 3, which is an image and two changes. Page 1 is at version 1.
pub fn two_pages() -> Store {
  var made = new_store()
  write_text(edit made, 0, "one")
  write_text(edit made, 1, "other")
  write_text(edit made, 0, "one two")
  write_text(edit made, 0, "one two three")
  made
}

// Destroys both the page and its chain.
pub fn lose_page(db: Store, number: u32) {
  var rng = random.new(1)
  for fault in [faults.Fault.record, :zero] {
    faults.inject(db, fault, number, edit rng, allows_loss: true)
  }
}

// Leaves the chosen pages as older versions of this program wrote them.
pub fn unmark(edit db: Store, is_chosen: fn(u32) -> Bool) {
  var contents = Map<u32, page.Content>()
  for number in 0..db.page_count() {
    if db.is_empty_page(number) or not is_chosen(number) { continue }
    contents[number] = db.read(number).content
    contents[number][3] &= 0x3f
  }

  db.commit(contents)
}

// Returns a long value for this key, whose row's last page holds just the `ending`.
pub fn forged_value(key: [u8], ending: [u8]) -> List<u8> {
  usual = List.filled(blobs.bytes_per_page, u8('x'))
  overhead = node.encode(:leaf, [node.Entry { key, value: usual }]).size - usual.size
  concat([usual[overhead % usual.size..], ending])
}

// Counts the reads of some files, and refuses those from `first` to before `end`.
pub type FalteringDisk { inodes: List<Int>, first: Int, end: Int, reads: Int = 0 }

pub fn FalteringDisk.new(names: Str, first: Int, end: Int) -> FalteringDisk {
  FalteringDisk {
    inodes: names.words().filter_map(name => io.stat("db/{name}")?.inode),
    first,
    end,
  }
}

pub FalteringDisk is Disk {
  forward open,
    open_like,
    open_to_change,
    open_above,
    save_target,
    draft,
    draft_in_turn,
    draft_like,
    create_to_replace,
    publish,
    copy_range,
    read_at_yielding,
    write_at,
    sync,
    sync_yielding,
    resize,
    reserve,
    truncate_and_reopen,
    size,
    stat_file,
    lock,
    is_locked,
    sync_parent,
    unlink,
    keep_open,
    free_space,
    close,
    real_path

  fn read_at(edit self, file: OpenFile, at: Int, edit into: [u8]) -> Disk.read_at {
    if Disk.stat_file(file) is :ok(found) and @inodes.has(found.inode) {
      @reads += 1
      if @first < @reads <= @end { return :failed(:other) }
    }

    Disk.read_at(file, at, edit into)
  }
}
