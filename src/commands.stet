// What each command does, once its arguments have been read.
import io
import random
import ./catalog
import ./chain { Limit }
import ./events { Loss, Operator }
import ./faults { Fault }
import ./gaps
import ./key_ranges { KeyRange }
import ./listings
import ./node { Edit }
import ./outcomes { NoSuchPage, Outcome, complain, exit_data_lost, exit_failed, exit_no_such_key }
import ./page { PageNumber }
import ./rows
import ./salvage
import ./store
import ./store_folder
import ./unchecked

pub const may_be_added =
  "the text may have been added despite a failure, so get the row before a retry"

pub fn init(folder: Path, chain_limit: Limit) -> Outcome {
  store.create(folder, chain_limit)
  Outcome {}
}

pub fn put(folder: Path, take key: List<u8>, take value: List<u8>) -> Outcome {
  change(folder, [rows.new_row(key, value)])
}

pub fn delete(folder: Path, take key: List<u8>) -> Outcome {
  change(folder, [Edit { key, value: none }])
}

fn change(folder: Path, take edits: List<Edit>) -> Outcome {
  var db = store.open(folder)
  catalog.apply(edit db, edits)
  Outcome {}
}

// The folder is chosen before the input is read, but isn't locked until afterwards.
pub fn load(folder: Path) -> Outcome {
  claim store.are_pages_synced_or_reported()

  chosen = store_folder.open(folder)
  edits = rows.parse(io.read_stdin())
  var db = store.open_in(chosen)
  _ = db.with_one_sync((opened, syncing) => catalog.apply(edit opened, edits, syncing))
  Outcome {}
}

// The store stays open from the read to the commit, so no other command can come between them.
pub fn append(folder: Path, key: [u8], text: [u8]) -> Outcome {
  claim never uses files except [files.read, store.open, store.Store.read, catalog.apply]
  claim store.open.calls.size <= 1 and catalog.apply.calls.size <= 1
  claim if succeeds { (result.exit_code == 0) == catalog.apply returned _ }

  // Its one edit is to this key, and is the value that it read and then the text.
  claim before catalog.apply(_, edits, _) {
    any catalog.get(_, wanted) returned found {
      wanted == key and edits == [Edit { key, value: concat([found else [], text]) }]
    }
  }

  // A row that may have been lost is never started afresh.
  claim before catalog.apply(_, _, _) {
    catalog.get returned some(_)
      or any gaps.read(_) returned all { not key_ranges.covers(all, key) }
  }

  // No other key is turned away.
  claim if succeeds and result.exit_code != 0 {
    result.exit_code == exit_data_lost
      and catalog.get returned none
      and any gaps.read(_) returned all { key_ranges.covers(all, key) }
  }

  if rows.flaw(key, text) is some(problem) { fail problem }
  var db = store.open(folder)
  earlier = catalog.get(db, key)
  if earlier is none and warn_if_in_gap(db, key) { return Outcome { exit_code: exit_data_lost } }

  catalog.apply(edit db, [Edit { key, value: concat([earlier else [], text]) }]) catch io.Error(e) {
    if db.may_keep_failed_commit() { complain(may_be_added) }
    fail e
  }

  Outcome {}
}

pub fn get(folder: Path, key: [u8]) -> Outcome {
  // A key that's in a gap never passes for one that didn't exist.
  claim if succeeds and result.exit_code == exit_no_such_key {
    any gaps.read(_) returned all { not key_ranges.covers(all, key) }
  }

  db = store.open(folder)
  if catalog.get(db, key) is some(value) { return Outcome { output: concat([value, "\n"]) } }
  if warn_if_in_gap(db, key) { return Outcome { exit_code: exit_data_lost } }
  complain("no such key")
  Outcome { exit_code: exit_no_such_key }
}

// Returns whether a key that isn't there may have been lost.
fn warn_if_in_gap(db: store.Store, key: [u8]) -> Bool {
  all = gaps.read(db)
  gap = all.first_where(each => each.has(key)) else return false
  complain("the key may have been lost, as it's in the gap {gap}")
  true
}

pub fn scan(folder: Path, range: KeyRange) -> Outcome {
  // A scan passes for complete only if none of its keys is in a gap.
  claim if succeeds and result.exit_code == 0 {
    any gaps.read(_) returned all {
      every key: List<u8> { not (range.has(key) and key_ranges.covers(all, key)) }
    }
  }

  claim store.are_pages_synced_or_reported()

  var db = store.open(folder), output = List<u8>(), losses = List<Loss>()
  _ = db.with_one_sync((opened, syncing) => {
    losses = catalog.scan(opened, range, syncing, entry => output.extend(rows.line_of(entry)))
  })

  crossed = gaps.read(db).filter(gap => gap.overlaps(range))
  _ = take db

  for loss in losses { Operator.tell(:lost(loss)) }
  for gap in crossed { complain("rows may have been lost in the gap {gap}") }
  is_whole = losses.is_empty() and crossed.is_empty()
  Outcome { output, exit_code: if is_whole { 0 } else { exit_data_lost } }
}

pub fn scan_unchecked(folder: Path, range: KeyRange) -> Outcome {
  complain("this scan is unchecked, so rows may be outdated or missing")
  found = unchecked.scan(folder, range)
  Outcome { output: found.flat_map(entry => rows.line_of(entry)), exit_code: exit_data_lost }
}

pub fn list_pages(folder: Path) -> Outcome {
  Outcome { output: listings.pages(store.open(folder)).into_bytes() }
}

pub fn list_chain(folder: Path, number: PageNumber) -> Outcome {
  Outcome { output: listings.chain(open_with_page(folder, number), number).into_bytes() }
}

fn open_with_page(folder: Path, number: PageNumber) -> store.Store {
  db = store.open(folder)
  if number >= db.page_count() { fail NoSuchPage { number } }
  db
}

pub fn scrub(folder: Path) -> Outcome {
  var db = store.open(folder)
  counts = db.scrub()
  store.Scrubbed { sound, repaired, reimaged, lost, unwritten, .. } = counts
  var summary = "pages: {sound} sound, {repaired} repaired, {reimaged} reimaged, {lost} lost"
  if unwritten > 0 { summary.add(", {unwritten} not written") }
  Outcome { output: concat([summary, "\n"]), exit_code: scrub_exit_code(counts) }
}

fn scrub_exit_code(counts: store.Scrubbed) -> u8 {
  if counts.lost > 0 { exit_data_lost } else if counts.unwritten > 0 { exit_failed } else { 0 }
}

pub fn salvage_store(folder: Path) -> Outcome {
  var db = store.open(folder)
  counts = salvage.run(edit db)
  all = gaps.read(db)
  Outcome {
    output: gap_lines(all),
    exit_code: if all.is_empty() { scrub_exit_code(counts) } else { exit_data_lost },
  }
}

pub fn list_gaps(folder: Path, clears_first: Bool) -> Outcome {
  var db = store.open(folder)
  if clears_first { gaps.clear(edit db) }
  Outcome { output: gap_lines(gaps.read(db)) }
}

fn gap_lines(all: [KeyRange]) -> List<u8> { all.flat_map(gap => rows.line_of_gap(gap)) }

pub fn compact(folder: Path) -> Outcome {
  var db = store.open(folder)
  db.compact()
  Outcome {}
}

pub fn inject(folder: Path, fault: Fault, number: PageNumber, allows_loss: Bool) -> Outcome {
  var rng = random.new(fresh_seed())
  faults.inject(open_with_page(folder, number), fault, number, edit rng, allows_loss)
  Outcome {}
}

pub fn drill(folder: Path, rounds: u32, chosen_seed: u64?) -> Outcome {
  seed = chosen_seed else fresh_seed()
  var rng = random.new(seed)
  exact = faults.drill(store.open(folder), rounds, edit rng)
  summary = "{exact} of {rounds} pages were rebuilt byte for byte (seed {seed})\n"
  Outcome { output: summary.into_bytes(), exit_code: if exact == rounds { 0 } else { exit_failed } }
}

fn fresh_seed() -> u64 { Random.bytes(8).load_le64(0) }
