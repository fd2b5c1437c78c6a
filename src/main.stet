// pagemend DIR COMMAND
import cli
import io
import random
import system
import ./catalog
import ./chain { Break }
import ./events { Event, Loss, Operator }
import ./faults { Fault }
import ./gaps
import ./key_ranges { KeyRange }
import ./listings
import ./node { Edit }
import ./page { PageNumber }
import ./rows
import ./salvage
import ./store
import ./store_folder
import ./unchecked

const exit_no_such_key: u8 = 1
const exit_failed: u8 = 2
const exit_data_lost: u8 = 3

const may_be_added = "the text may have been added despite a failure, so get the row before a retry"

// Keeps a catalog in DIR, and rebuilds any page that it finds damaged or outdated.
data Options { folder: cli.File, command: Command }

type Command =
  | init(InitOptions)  // make an empty store
  | put(key: Text, value: Text)  // set a key's value
  | append(key: Text, text: Text)  // add to the end of a key's value, or create the key
  | get(key: Text)  // print a key's value
  | delete(key: Text)  // remove a key, if it's there
  | load  // set keys in one commit, from lines of KEY, a tab and VALUE on standard input
  | scan(ScanOptions)  // print keys and values in order
  | pages  // list each page's version and health, without repairing it
  | chain(page: PageNumber)  // list a page's last image and the changes since
  | scrub  // check every page and chain, and mend each from the other
  | salvage  // scrub, give up the pages that are lost for good, and list the gaps
  | gaps(GapsOptions)  // list the ranges of keys where rows may have been lost
  | compact  // shrink the log to one fresh image of each page
  // damage a page (flip, zero, tear, misdirect, stale) or its chain (record, image)
  | inject(fault: Fault, page: PageNumber, InjectOptions)
  | drill(DrillOptions)  // damage random pages, and check that each is rebuilt byte for byte

data InitOptions {
  chain_limit: u32 = 16,  // the most changes that may follow a page's image
}

data ScanOptions {
  from: Text?,      // start at this key
  to: Text?,        // stop before this key
  unchecked: Bool,  // as a last resort, read just the pages, whose rows may be outdated
}

data GapsOptions {
  clear: Bool,  // forget them all, once their rows have been reloaded
}

data InjectOptions {
  allow_loss: Bool,  // go ahead even if the page could then never be rebuilt
}

data DrillOptions {
  rounds: u32 = 10,  // how many faults to inject
  seed: u64?,        // repeat the drill that printed this seed
}

Options is cli.Cli { folder as "DIR", command as "COMMAND" }

// The output is printed once the store is closed, so that a slow reader holds nobody up.
data Outcome { output: List<u8> = [], exit_code: u8 = 0 }

type NoSuchPage { number: PageNumber }

type StandardError {}

StandardError is Operator {
  fn tell(self, event: Event) { complain("{event}") }
}

fn complain(message: Str) { io.print_error("pagemend: {message}") }

// The bytes that were typed, which needn't be UTF-8.
fn typed(argument: Str) -> List<u8> { system.raw_name_bytes(argument) }

fn run(folder: Path, command: Command) -> Outcome {
  match command {
    :init(options) => {
      store.create(folder, options.chain_limit)
      Outcome {}
    }
    :put(key, value) => change(folder, [rows.new_row(typed(key), typed(value))])
    :append(key, text) => append(folder, typed(key), typed(text))
    :get(key) => get(folder, typed(key))
    :delete(key) => change(folder, [Edit { key: typed(key), value: none }])
    :load => load(folder)
    :scan(options) => {
      range = KeyRange { from: typed(options.from else ""), to: options.to.map(key => typed(key)) }
      if options.unchecked { scan_unchecked(folder, range) } else { scan(folder, range) }
    }
    :pages => Outcome { output: listings.pages(store.open(folder)).into_bytes() }
    :chain(number) => Outcome {
      output: listings.chain(open_with_page(folder, number), number).into_bytes(),
    }
    :scrub => scrub(folder)
    :salvage => salvage_store(folder)
    :gaps(options) => {
      var db = store.open(folder)
      if options.clear { gaps.clear(edit db) }
      Outcome { output: gap_lines(gaps.read(db)) }
    }
    :compact => {
      var db = store.open(folder)
      db.compact()
      Outcome {}
    }
    :inject(fault, number, options) => {
      var rng = random.new(fresh_seed())
      faults.inject(open_with_page(folder, number), fault, number, edit rng, options.allow_loss)
      Outcome {}
    }
    :drill(options) => drill(folder, options)
  }
}

fn fresh_seed() -> u64 { Random.bytes(8).load_le64(0) }

fn open_with_page(folder: Path, number: PageNumber) -> store.Store {
  db = store.open(folder)
  if number >= db.page_count() { fail NoSuchPage { number } }
  db
}

fn change(folder: Path, take edits: List<Edit>) -> Outcome {
  var db = store.open(folder)
  catalog.apply(edit db, edits)
  Outcome {}
}

// The folder is chosen before the input is read, but isn't locked until afterwards.
fn load(folder: Path) -> Outcome {
  claim store.are_pages_synced_or_reported()

  chosen = store_folder.open(folder)
  edits = rows.parse(io.read_stdin())
  var db = store.open_in(chosen)
  _ = db.with_one_sync((opened, syncing) => catalog.apply(edit opened, edits, syncing))
  Outcome {}
}

// The store stays open from the read to the commit, so no other command can come between them.
fn append(folder: Path, key: [u8], text: [u8]) -> Outcome {
  claim never uses files except [files.read, store.open, store.Store.read, catalog.apply]
  claim store.open.calls.size <= 1 and catalog.apply.calls.size <= 1
  claim if succeeds { (result.exit_code == 0) == catalog.apply returned _ }

  // Its one edit is to this key, and is the value that it read and then the text.
  claim before catalog.apply(_, edits, _) {
    any catalog.get(_, wanted) returned found {
      wanted == key and edits == [Edit { key, value: concat([found else [], text]) }]
    }
  }

  // A row that may have been lost is never started afresh.
  claim before catalog.apply(_, _, _) {
    catalog.get returned some(_)
      or any gaps.read(_) returned all { not key_ranges.covers(all, key) }
  }

  // No other key is turned away.
  claim if succeeds and result.exit_code != 0 {
    result.exit_code == exit_data_lost
      and catalog.get returned none
      and any gaps.read(_) returned all { key_ranges.covers(all, key) }
  }

  if rows.flaw(key, text) is some(problem) { fail problem }
  var db = store.open(folder)
  earlier = catalog.get(db, key)
  if earlier is none and warn_if_in_gap(db, key) { return Outcome { exit_code: exit_data_lost } }

  catalog.apply(edit db, [Edit { key, value: concat([earlier else [], text]) }]) catch io.Error(e) {
    if db.may_keep_failed_commit() { complain(may_be_added) }
    fail e
  }

  Outcome {}
}

fn get(folder: Path, key: [u8]) -> Outcome {
  // A key that's in a gap never passes for one that didn't exist.
  claim if succeeds and result.exit_code == exit_no_such_key {
    any gaps.read(_) returned all { not key_ranges.covers(all, key) }
  }

  db = store.open(folder)
  if catalog.get(db, key) is some(value) { return Outcome { output: concat([value, "\n"]) } }
  if warn_if_in_gap(db, key) { return Outcome { exit_code: exit_data_lost } }
  complain("no such key")
  Outcome { exit_code: exit_no_such_key }
}

// Returns whether a key that isn't there may have been lost.
fn warn_if_in_gap(db: store.Store, key: [u8]) -> Bool {
  all = gaps.read(db)
  gap = all.first_where(each => each.has(key)) else return false
  complain("the key may have been lost, as it's in the gap {gap}")
  true
}

fn scan(folder: Path, range: KeyRange) -> Outcome {
  // A scan passes for complete only if none of its keys is in a gap.
  claim if succeeds and result.exit_code == 0 {
    any gaps.read(_) returned all {
      every key: List<u8> { not (range.has(key) and key_ranges.covers(all, key)) }
    }
  }

  claim store.are_pages_synced_or_reported()

  var db = store.open(folder), output = List<u8>(), losses = List<Loss>()
  _ = db.with_one_sync((opened, syncing) => {
    losses = catalog.scan(opened, range, syncing, entry => output.extend(rows.line_of(entry)))
  })

  crossed = gaps.read(db).filter(gap => gap.overlaps(range))
  _ = take db

  for loss in losses { Operator.tell(:lost(loss)) }
  for gap in crossed { complain("rows may have been lost in the gap {gap}") }
  is_whole = losses.is_empty() and crossed.is_empty()
  Outcome { output, exit_code: if is_whole { 0 } else { exit_data_lost } }
}

fn gap_lines(all: [KeyRange]) -> List<u8> { all.flat_map(gap => rows.line_of_gap(gap)) }

fn scan_unchecked(folder: Path, range: KeyRange) -> Outcome {
  complain("this scan is unchecked, so rows may be outdated or missing")
  found = unchecked.scan(folder, range)
  Outcome { output: found.flat_map(entry => rows.line_of(entry)), exit_code: exit_data_lost }
}

fn scrub(folder: Path) -> Outcome {
  var db = store.open(folder)
  counts = db.scrub()
  store.Scrubbed { sound, repaired, reimaged, lost, unwritten, .. } = counts
  var summary = "pages: {sound} sound, {repaired} repaired, {reimaged} reimaged, {lost} lost"
  if unwritten > 0 { summary.add(", {unwritten} not written") }
  Outcome { output: concat([summary, "\n"]), exit_code: scrub_exit_code(counts) }
}

fn scrub_exit_code(counts: store.Scrubbed) -> u8 {
  if counts.lost > 0 { exit_data_lost } else if counts.unwritten > 0 { exit_failed } else { 0 }
}

fn salvage_store(folder: Path) -> Outcome {
  var db = store.open(folder)
  counts = salvage.run(edit db)
  all = gaps.read(db)
  Outcome {
    output: gap_lines(all),
    exit_code: if all.is_empty() { scrub_exit_code(counts) } else { exit_data_lost },
  }
}

fn drill(folder: Path, options: DrillOptions) -> Outcome {
  seed = options.seed else fresh_seed()
  var rng = random.new(seed)
  exact = faults.drill(store.open(folder), options.rounds, edit rng)
  summary = "{exact} of {options.rounds} pages were rebuilt byte for byte (seed {seed})\n"
  Outcome {
    output: summary.into_bytes(),
    exit_code: if exact == options.rounds { 0 } else { exit_failed },
  }
}

fn main() -> u8 {
  options = cli.read<Options>("pagemend") catch e { return cli.report(e) }
  with Operator = StandardError {} {
    outcome = run(options.folder.path(), options.command) catch e {
      return match e {
        Loss(loss) => stop(exit_data_lost, "{loss}")
        Break(broken) => stop(exit_failed, "page {broken.number}'s chain is broken: {broken}")
        store.StoreError(problem) => stop(
          if problem is :index_and_log_lost | :refused_at_open | :refused_in_salvage {
            exit_data_lost
          } else {
            exit_failed
          },
          problem.message,
        )
        store.InTheWay(obstacles) => stop(exit_failed, "{obstacles}")
        store.RefusedLog(problem) => stop(exit_failed, "{problem}")
        rows.BadRow(problem) => stop(exit_failed, "{problem}")
        NoSuchPage(missing) => stop(exit_failed, "there's no page {missing.number}")
        faults.CannotInject(problem) => stop(exit_failed, problem.message)
        io.Error(problem) => stop(exit_failed, problem.unquoted())
      }
    }

    // Even printing nothing can fail, and an append that's saved mustn't seem to need repeating.
    if outcome.output.is_empty() { return outcome.exit_code }
    io.with_stdout(add => add(outcome.output)) catch e { return stop(exit_failed, e.unquoted()) }
    outcome.exit_code
  }
}

fn stop(exit_code: u8, message: Str) -> u8 {
  complain(message)
  exit_code
}
