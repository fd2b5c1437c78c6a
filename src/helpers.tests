import random
import ./events { Event, Operator }
import ./faults
import ./store { Store }

pub shared type Listener { pub events: List<Event> = [] }

pub Listener is Operator {
  fn tell(edit self, event: Event) { @events.push(event) }
}

pub fn new_store(chain_limit: u32 = 4) -> Store {
  store.create("db", chain_limit)
  store.open("db")
}

pub fn write_text(edit target: Store, number: u32, text: Str) {
  target.commit(Map.of_pairs([(number, copy text.bytes)]))
}

pub fn read_text(source: Store, number: u32) -> Text { source.read(number).content.utf8_lossy() }

// Page 0 is at version 3, which is an image and two changes. Page 1 is at version 1.
pub fn two_pages() -> Store {
  var made = new_store()
  write_text(edit made, 0, "one")
  write_text(edit made, 1, "other")
  write_text(edit made, 0, "one two")
  write_text(edit made, 0, "one two three")
  made
}

// Destroys both the page and its chain.
pub fn lose_page(db: Store, number: u32) {
  var rng = random.new(1)
  for fault in [faults.Fault.record, :zero] {
    faults.inject(db, fault, number, edit rng, allows_loss: true)
  }
}
