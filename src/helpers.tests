import random
import ./blobs
import ./events { Event, Operator }
import ./faults
import ./node
import ./page
import ./store { Store }

pub shared type Listener { pub events: List<Event> = [] }

pub Listener is Operator {
  fn tell(edit self, event: Event) { @events.push(event) }
}

pub fn new_store(chain_limit: u32 = 4) -> Store {
  store.create("db", chain_limit)
  store.open("db")
}

pub fn write_text(edit target: Store, number: u32, text: Str) {
  target.commit(Map.of_pairs([(number, copy text.bytes)]))
}

pub fn read_text(source: Store, number: u32) -> Text { source.read(number).content.utf8_lossy() }

// Page 0 is at version 3, which is an image and two changes. Page 1 is at version 1.
pub fn two_pages() -> Store {
  var made = new_store()
  write_text(edit made, 0, "one")
  write_text(edit made, 1, "other")
  write_text(edit made, 0, "one two")
  write_text(edit made, 0, "one two three")
  made
}

// Destroys both the page and its chain.
pub fn lose_page(db: Store, number: u32) {
  var rng = random.new(1)
  for fault in [faults.Fault.record, :zero] {
    faults.inject(db, fault, number, edit rng, allows_loss: true)
  }
}

// Leaves the chosen pages as older versions of this program wrote them.
pub fn unmark(edit db: Store, is_chosen: fn(u32) -> Bool) {
  var contents = Map<u32, page.Content>()
  for number in 0..db.page_count() {
    if db.is_empty_page(number) or not is_chosen(number) { continue }
    contents[number] = db.read(number).content
    contents[number][3] &= 0x3f
  }

  db.commit(contents)
}

// Returns a long value for this key, whose row's last page holds just the `ending`.
pub fn forged_value(key: [u8], ending: [u8]) -> List<u8> {
  usual = List.filled(blobs.bytes_per_page, u8('x'))
  overhead = node.encode(:leaf, [node.Entry { key, value: usual }]).size - usual.size
  concat([usual[overhead % usual.size..], ending])
}
