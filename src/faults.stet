// Damages a store on purpose, in the ways that disks do.
import random { Rng }
import ./chain { Chain }
import ./events { Operator }
import ./page { Page, PageNumber }
import ./store { Store }

pub table Fault | description: Str {
  flip          | "flipped a bit in page"
  zero          | "zeroed page"
  tear          | "garbled the second half of page"
  misdirect     | "wrote its neighbor over page"
  stale         | "put back the previous version of page"
  record        | "damaged the newest log record of page"
  image         | "damaged the last image of page"
}

pub table CannotInject | message: Str {
  no_pages             | "the store has no pages yet"
  no_neighbor          | "there's no other page to write over this one"
  no_earlier_version   | "the log has no earlier version of this page"
  chain_broken         | "this page's chain is already broken"
  would_lose_page      | "that would destroy a page's only good copy; scrub the store first"
}

// Unless `allows_loss`, it leaves either the page or its chain sound.
pub fn inject(
  db: Store,
  fault: Fault,
  number: PageNumber,
  edit rng: Rng,
  allows_loss: Bool = false,
) {
  is_in_log = fault is :record | :image
  has_other_copy = if is_in_log {
    db.check(number) is :sound(_)
  } else {
    db.chain_break(number) is none and db.check(number) is not :damaged(:ahead(_) | :refused)
  }

  if not has_other_copy and not allows_loss { fail CannotInject.would_lose_page }

  match fault {
    :flip => {
      var bytes = db.read(number).encode()
      (at, bit) = (rng.below(page.size), rng.below(8))
      bytes[at] ^= u8(1) << bit
      overwrite_page(db, number, bytes)
    }
    :zero => overwrite_page(db, number, List.filled(page.size, u8(0)))
    :tear => {
      half = page.size / 2
      overwrite_page(db, number, db.read(number).encode()[..half] + rng.bytes(half))
    }
    :misdirect => {
      if db.page_count() == 1 { fail CannotInject.no_neighbor }
      overwrite_page(db, number, db.read((number + 1) % db.page_count()).encode())
    }
    :stale => {
      earlier = previous_version(db, number) else fail CannotInject.no_earlier_version
      overwrite_page(db, number, earlier.encode())
    }
    :record => damage_record(db, db.index.chains[number].head)
    :image => {
      links = db.links(number) catch _ { fail CannotInject.chain_broken }
      damage_record(db, links[0].position)
    }
  }

  Operator.tell(:injected("{fault.description} {number}"))
}

// What the disk would hold if it had dropped the page's last write.
pub fn previous_version(db: Store, number: PageNumber) -> Page? {
  :answered(some(newest)) = db.record_at(db.index.chains[number].head) else return none
  head = try newest.previous
  :answered(some(previous)) = db.record_at(head) else return none
  earlier = Chain { stamp: previous.stamp, head, length: db.index.header.chain_limit }
  earlier.rebuild(position => db.record_at(position)) catch _ { none }
}

fn overwrite_page(db: Store, number: PageNumber, bytes: [u8]) {
  db.pages.write(number, bytes)
  db.pages.sync()
}

// This zeroes the record's checksum. Flipping a bit would undo itself the second time.
fn damage_record(db: Store, position: Size) {
  log = db.turn.folder.open_to_write(db.turn.log)
  log.write_at(position, u64(0).le_bytes())
  log.sync()
}

// In each round, damages a random page, reads it as a request would, and compares the bytes on disk
// with those from before. Returns how many rounds ended with the same bytes.
pub fn drill(db: Store, rounds: u32, edit rng: Rng) -> u32 {
  if db.page_count() == 0 { fail CannotInject.no_pages }

  var exact = u32(0)
  for _ in 0..rounds {
    number = u32(rng.below(db.page_count()))
    _ = db.read(number)  // It may be damaged already.
    healthy = db.pages.read(number)

    choices = page_faults(db, number)
    fault = choices[rng.below(choices.size)]
    inject(db, fault, number, edit rng)

    _ = db.read(number)
    if db.pages.read(number) == healthy { exact += 1 }
  }

  exact
}

// The faults that this page can be given, leaving its chain alone.
fn page_faults(db: Store, number: PageNumber) -> List<Fault> {
  var choices: List<Fault> = [:flip, :zero, :tear]
  if db.page_count() > 1 { choices.push(:misdirect) }
  if previous_version(db, number) is not none { choices.push(:stale) }
  choices
}
