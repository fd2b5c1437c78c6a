// Holds the catalog against a plain map, through damaged files and crashes.
import io
import random
import system { FakeDisk }
import ./catalog { Model, entries_of, key_of }
import ./events { Loss, Operator }
import ./helpers { Files, Listener, all_rows, lose_page, new_store, put_back }
import ./key_ranges { KeyRange }
import ./node { Edit, Entry }
import ./store { Store }

with Operator = Listener {}, Fs, Disk, FileInfo, FileControl = FakeDisk.new()

const key_count = 6

// The sizes make leaves split, spill into more pages, and free them again.
fn drawn_edit(edit rng: random.Rng) -> Edit {
  key = key_of(rng.below(key_count))
  size = [10, 3000, 3000, 6000][rng.below(4)]
  Edit { key, value: if rng.chance(0.2) { none } else { List.filled(size, u8(rng.below(256))) } }
}

fn apply_to_both(edit db: Store, edit model: Model, change: Edit) {
  catalog.apply(edit db, [change])
  apply_to_model(edit model, change)
}

fn apply_to_model(edit model: Model, change: Edit) {
  if change.value is some(value) {
    model[change.key] = value
  } else {
    _ = model.swap_remove(change.key)
  }
}

// Returns the files as they were at each step, starting with the empty store's.
fn drawn_history(edit model: Model, edit rng: random.Rng) -> List<Files> {
  var db = new_store(u32(rng.below(4)))
  var snapshots: List<Files> = [Fs.files]
  for _ in 0..=rng.below(14) {
    if rng.chance(0.15) {
      db.compact()
    } else {
      apply_to_both(edit db, edit model, drawn_edit(edit rng))
    }

    snapshots.push(Fs.files)
  }

  snapshots
}

// Flips a bit in the file, cuts it short, or puts back an earlier copy of it.
fn damage(name: Str, earlier: [u8], edit rng: random.Rng) {
  at = rng.below(Fs.files[name].size)
  match rng.below(3) {
    0 => Fs.files[name][at] ^= 1
    1 => Fs.files[name].truncate(at)
    else => Fs.files[name] = copy earlier
  }
}

// Returns how many requests failed. A scan has to leave out just the keys for which a get fails.
fn expect_right_or_failed(db: Store, model: Model) -> Int {
  // The repairs come first, since one can give a page that was cut short its padding back.
  _ = catalog.scan(db, KeyRange {}, entry => { expect model.get(entry.key) == entry.value })

  var readable = List<Entry>(), failures = 0
  for id in 0..key_count {
    key = key_of(id)
    found = catalog.get(db, key) catch Loss(_) {
      failures += 1
      continue
    }

    expect found == model.get(key)
    if found is some(value) { readable.push(Entry { key, value }) }
  }

  var listed = List<Entry>()
  losses = catalog.scan(db, KeyRange {}, entry => listed.push(entry))
  expect listed == readable and losses.is_empty() == (failures == 0)
  failures
}

// Opens the store, writes and does some upkeep, and checks the answers in between. Returns how many
// requests failed.
fn carry_on(edit model: Model, edit rng: random.Rng) -> Int {
  var db = store.open("db") catch :index_and_log_lost { return 1 }
  var failures = expect_right_or_failed(db, model)
  for _ in 0..2 {
    apply_to_both(edit db, edit model, drawn_edit(edit rng)) catch Loss(_) { failures += 1 }
  }

  if rng.chance(0.3) { failures += db.scrub().lost }
  if rng.chance(0.3) {
    db.compact() catch Loss(_) { failures += 1 }
  }

  failures + expect_right_or_failed(db, model)
}

test "no answer is wrong or refused, whichever one file is damaged between scrubs" (seed: u32) {
  var model = Model(), rng = random.new(seed)
  limit = u32(rng.below(4))
  _ = new_store(limit)
  var snapshots = List<Files>()
  for round in 0..12 {
    snapshots.push(Fs.files)
    var db = store.open("db")
    for _ in 0..3 {
      key = key_of(rng.below(10))
      model[key] = rng.bytes(1500)
      catalog.apply(edit db, [Edit { key, value: model[key] }])
    }

    expect all_rows(db) == entries_of(model)
    expect db.scrub().lost == 0
    for number in 0..db.page_count() { expect db.links(number).size <= limit + 1 }
    expect not Operator.events.has(:dropped_unfinished_commit)  // Nothing has crashed.
    if rng.chance(0.3) { db.compact() }
    _ = take db

    name = ["db/pages", "db/log", "db/index"][rng.below(3)]
    earlier = snapshots[rng.below(round + 1)][name]
    damage(name, earlier, edit rng)
  }
}

test "each answer is right or is refused, whichever two files are damaged" (seed: u32) {
  set_time_limit(120s)
  var saved = Model(), rng = random.new(seed)
  snapshots = drawn_history(edit saved, edit rng)
  healthy = snapshots[snapshots.size - 1]
  for spared in ["db/pages", "db/log", "db/index"] {
    // Half the time, two files that are put back are from the same moment, as a backup's would be.
    var earlier = rng.below(snapshots.size)
    for name, bytes in healthy {
      Fs.files[name] = bytes
      if name == spared { continue }
      if bytes.is_empty() or rng.chance(0.15) {
        io.remove("db/{name.trim_prefix("db/")}")
      } else {
        damage(name, snapshots[earlier][name], edit rng)
      }

      if rng.chance(0.5) { earlier = rng.below(snapshots.size) }
    }

    var model = copy saved
    for _ in 0..2 {
      failures = carry_on(edit model, edit rng)
      if spared == "db/log" { expect failures == 0 }
    }
  }
}

// Only the log's header and its last commit can't be vouched for by what comes after them.
test "each answer is right or is refused, if all three files are damaged" (seed: u32) {
  set_time_limit(120s)
  var saved = Model(), rng = random.new(seed)
  snapshots = drawn_history(edit saved, edit rng)
  (header_end, last_commit_at) = (snapshots[0]["db/log"].size, Fs.files["db/log"].size)
  var db = store.open("db")
  apply_to_both(edit db, edit saved, Edit { key: key_of(0), value: ['x'] })
  _ = take db

  healthy = copy Fs.files
  for _ in 0..4 {
    earlier = snapshots[rng.below(snapshots.size)]
    put_back("index pages", earlier)
    if rng.chance(0.3) { Fs.files["db/pages"].fill(0) }

    var log = copy healthy["db/log"]
    from = header_end + rng.below(last_commit_at - header_end)
    to = min(from + [1, 512, 4096][rng.below(3)], last_commit_at)
    for at in from..to { log[at] ^= u8(1 + rng.below(255)) }
    Fs.files["db/log"] = log

    var model = copy saved
    for _ in 0..2 { _ = carry_on(edit model, edit rng) }
  }
}

test "upkeep finds data lost just when a scan does, whichever pages are destroyed" (seed: u32) {
  var model = Model(), rng = random.new(seed)
  _ = drawn_history(edit model, edit rng)
  var db = store.open("db")
  for _ in 0..3 {
    apply_to_both(edit db, edit model, Edit { ..drawn_edit(edit rng), value: none })
  }

  for number in 0..db.page_count() {
    if rng.chance(if db.is_empty_page(number) { 0.7 } else { 0.1 }) { lose_page(db, number) }
  }

  _ = take db
  db = store.open("db")
  is_whole = catalog.scan(db, KeyRange {}, _ => {}).is_empty()
  if rng.chance(0.5) { expect (db.scrub().lost == 0) == is_whole }
  if is_whole { db.compact() } else { expect db.compact() fails Loss.broken_chain(_, _) }
  expect (db.scrub().lost == 0) == is_whole
  expect (expect_right_or_failed(db, model) == 0) == is_whole
}

test "through crash after crash, the store opens and has each acknowledged change" (seed: u32) {
  set_time_limit(120s)
  var model = Model(), rng = random.new(seed)
  _ = drawn_history(edit model, edit rng)
  Fs.garbles_torn_writes = true
  for _ in 0..6 {
    change = drawn_edit(edit rng)
    var changed = copy model, is_acknowledged = false
    apply_to_model(edit changed, change)

    Disk.power_loss_after = rng.below(20)
    _ = {
      var db = store.open("db")
      catalog.apply(edit db, [change])
      is_acknowledged = true
      if rng.chance(0.5) { db.compact() }
    } catch _ {}  // Once the power is off, it may fail in any way.

    Disk.restart(rng.below(1000))

    // The recovery may be cut off too.
    Disk.power_loss_after = rng.below(10)
    _ = store.open("db") catch io.Error(_) {}
    Disk.restart(rng.below(1000))
    Disk.power_loss_after = -1

    var db = store.open("db")
    found = all_rows(db)
    if is_acknowledged or found != entries_of(model) { model = changed }
    expect found == entries_of(model)
    expect db.scrub() is store.Scrubbed { reimaged: 0, lost: 0, .. }
  }
}

test "after a crash while compacting, no call that then fails keeps the store from opening" {
  set_time_limit(120s)
  var db = new_store(), model = Model()
  for id in 0..each(2, 0) {
    apply_to_both(edit db, edit model, Edit { key: key_of(id), value: ['a'] })
  }

  Disk.power_loss_after = each(0..12)
  db.compact() catch _ {}
  _ = take db
  Disk.restart(0)
  Disk.power_loss_after = -1

  crashed = copy Fs.files
  change = Edit { key: key_of(0), value: ['c'] }
  var changed = copy model
  apply_to_model(edit changed, change)

  // It stops at the first run that needs fewer calls than are let through.
  for calls in 0..1000 {
    Fs.files = crashed
    Fs.failing_calls = [calls]
    is_acknowledged = {
      var reopened = store.open("db")
      catalog.apply(edit reopened, [change])
      true
    } catch _ {
      false
    }

    was_spared = not replace(edit Fs.failing_calls, []).is_empty()
    found = all_rows(store.open("db"))
    expect found == entries_of(changed) or (not is_acknowledged and found == entries_of(model))
    if was_spared {
      expect is_acknowledged
      break
    }
  }
}
