// These tests run the real main on a simulated machine.
import codec
import file_details
import io
import server/scenarios {
  CommandResult, check_all_or_nothing, check_concurrent, read_file_bytes, run_command, write_file,
}
import random
import sim
import ./commands { may_be_added }
import ./helpers { Files, Listener }
import ./store

// The store has one page, which is at version 2: an image and one change.
fn with_catalog(scene: fn()) {
  scenarios.run(main, autostart: false, () => {
    for command in ["init --chain-limit 2", "put M31 spiral", "put M87 elliptical"] {
      expect run_command("db {command}") == CommandResult {}
    }

    scene()
  })
}

fn file(name: Str, folder: Str = "db") -> List<u8> {
  read_file_bytes("{folder}/{name}") else panic("the store has this file")
}

fn flip_bit(name: Str, at: Size) {
  var bytes = file(name)
  bytes[at] ^= 1
  write_file("db/{name}", bytes)
}

fn complaint(exit_code: Int, message: Str) -> CommandResult {
  CommandResult { exit_code, stderr: "pagemend: {message}\n" }
}

test "keys are set, read, listed and deleted" with scenarios {
  with_catalog(() => {
    expect run_command("db get M31") == CommandResult { stdout: "spiral\n" }
    expect run_command("db load", input: "M42\tcloud\n\nM1\ta\tb\nM42\tnebula") == CommandResult {}
    for _ in 0..2 { expect run_command("db delete M31") == CommandResult {} }
    expect run_command("db get M31") == complaint(1, "no such key")
    expect run_command("db scan")
      == CommandResult { stdout: "M1\ta\tb\nM42\tnebula\nM87\telliptical\n" }
    expect run_command("db scan --from M42 --to M87") == CommandResult { stdout: "M42\tnebula\n" }
  })
}

test "a wrong request is refused, and changes nothing" with scenarios {
  with_catalog(() => {
    log = file("log")
    expect run_command("db init") == complaint(2, "there's already a store there")
    expect run_command("other get M31") == complaint(2, "there's no store there")
    expect run_command("db put 'a\tb' c")
      == complaint(2, "a key can't contain a tab or a line feed")
    expect run_command("db put a 'b\nc'") == complaint(2, "a value can't contain a line feed")
    expect run_command("db load", input: "a\t1\nb\n")
      == complaint(2, "line 2: expected a key, a tab and a value")
    expect file("log") == log
  })
}

test "a request that finds an outdated page is answered, and reports the repair" with scenarios {
  with_catalog(() => {
    stale = file("pages")
    expect run_command("db put M31 barred") == CommandResult {}
    healthy = file("pages")
    write_file("db/pages", stale)
    expect run_command("db get M31") == CommandResult {
      stdout: "barred\n",
      stderr: "pagemend: repaired page 0: it has a valid checksum, but is outdated at version 2; "
        + "rebuilt version 3 from the image of version 1 and 2 changes\n",
    }

    expect file("pages") == healthy
  })
}

test "a request that needs a lost page reports the broken chain" with scenarios {
  with_catalog(() => {
    position = file("log").size
    expect run_command("db put M31 barred") == CommandResult {}
    flip_bit("log", position)
    flip_bit("pages", 100)
    message = "page 0 is lost: its checksum is wrong, and its chain is broken: "
      + "the record for version 3 at log offset {position} is missing or damaged"
    for command in ["get M31", "scan", "put M1 crab"] {
      expect run_command("db {command}") == complaint(3, message)
    }

    expect run_command("db scrub") == CommandResult {
      ..complaint(3, message),
      stdout: "pages: 0 sound, 0 repaired, 0 reimaged, 1 lost\n",
    }
  })
}

test "a catalog doesn't pass for empty if its index and log go back to the start" with scenarios {
  with_catalog(() => {
    expect run_command("empty init --chain-limit 2") == CommandResult {}
    for name in ["index", "log"] { write_file("db/{name}", file(name, folder: "empty")) }
    pages = file("pages")
    for command in ["get M31", "scan", "put M1 crab", "scrub"] {
      expect run_command("db {command}")
        == complaint(3, store.StoreError.index_and_log_lost.message)
    }

    expect file("pages") == pages
  })
}

test "a fault is injected by one command, and repaired by the next" with scenarios {
  with_catalog(() => {
    expect run_command("db inject zero 1") == complaint(2, "there's no page 1")
    expect run_command("db inject zero 0")
      == CommandResult { stderr: "pagemend: injected a fault: zeroed page 0\n" }
    expect run_command("db scrub").stdout == "pages: 0 sound, 1 repaired, 0 reimaged, 0 lost\n"

    expect answer("inject image 0") == (0, "")
    expect run_command("db inject flip 0").exit_code == 2
    expect answer("inject flip 0 --allow-loss") == (0, "")
    expect run_command("db get M31").exit_code == 3
  })
}

test "a drill reports each fault and each repair, and a seed repeats it" with scenarios {
  with_catalog(() => {
    first = run_command("db drill --rounds 5 --seed 7")
    expect first.exit_code == 0
    expect first.stdout == "5 of 5 pages were rebuilt byte for byte (seed 7)\n"
    expect first.stderr.count("injected a fault") == 5 and first.stderr.count("repaired page") == 5
    expect run_command("db drill --rounds 5 --seed 7") == first
  })
}

test "a drill fails if a page isn't the same afterwards" with scenarios {
  with_catalog(() => {
    drilled = simulate(replay: "error(Disk.write_at, 2, failed(full))", () => {
      run_command("db drill --rounds 1 --seed 7")
    })

    expect drilled.exit_code == 2
    expect drilled.stdout == "0 of 1 pages were rebuilt byte for byte (seed 7)\n"
  })
}

test "a scrub fails if it can't write a page back" with scenarios {
  with_catalog(() => {
    flip_bit("pages", 100)
    scrubbed =
      simulate(replay: "error(Disk.write_at, 1, failed(full))", () => { run_command("db scrub") })

    expect scrubbed.exit_code == 2
    expect scrubbed.stdout == "pages: 0 sound, 0 repaired, 0 reimaged, 0 lost, 1 not written\n"
  })
}

test "a free page that's lost isn't lost data, and doesn't stop upkeep" with scenarios {
  command = each("scrub", "compact")
  with_catalog(() => {
    expect run_command("db load", input: "M31\t{"x".repeat(5000)}") == CommandResult {}
    for change in ["delete M87", "delete M31", "put M31 spiral"] {
      expect run_command("db {change}") == CommandResult {}
    }

    for fault in ["record 1", "zero 1 --allow-loss"] {
      expect run_command("db inject {fault}").exit_code == 0
    }

    mended = run_command("db {command}")
    expect mended.exit_code == 0 and mended.stderr.contains("page 1 is damaged, but holds no data")
    expect run_command("db scrub").exit_code == 0
    expect run_command("db scan") == CommandResult { stdout: "M31\tspiral\n" }
  })
}

test "a full chain gives way to a fresh image" with scenarios {
  with_catalog(() => {
    expect run_command("db put M31 spirals") == CommandResult {}
    steps = run_command("db chain 0").stdout.lines().map(line => "{line.cut(':').1 else ""}")
    expect steps == [" image of 16 bytes", " change at byte 16, -0 +15", " change at byte 9, -7 +8"]

    position = file("log").size
    expect run_command("db delete M31") == CommandResult {}
    expect run_command("db chain 0").stdout
      == "version 4 at log offset {position}: image of 20 bytes\n"
  })
}

test "by default, a chain is full at 16 changes" with scenarios {
  scenarios.run(main, autostart: false, () => {
    expect run_command("db init") == CommandResult {}
    for writes in 0..18 {
      expect run_command("db put M31 {writes}") == CommandResult {}
      expect run_command("db chain 0").stdout.count("change at") == writes % 17
    }
  })
}

test "the listings show damage, and leave it" with scenarios {
  with_catalog(() => {
    position = file("log").size
    expect run_command("db delete M31") == CommandResult {}
    line = "page 0: version 3, 20 bytes, 2 of 2 changes since its image"
    expect run_command("db pages") == CommandResult { stdout: "{line}\n" }

    flip_bit("pages", 100)
    damaged = "{line}; damaged: its checksum is wrong"
    expect run_command("db pages") == CommandResult { stdout: "{damaged}\n" }

    flip_bit("log", position)
    broken = "the record for version 3 at log offset {position} is missing or damaged"
    expect run_command("db pages").stdout == "{damaged}; broken chain: {broken}\n"
    expect run_command("db chain 0") == complaint(2, "page 0's chain is broken: {broken}")
  })
}

test "an unchecked scan reads a store that refuses to open, and changes nothing" with scenarios {
  with_catalog(() => {
    write_file("db/log", concat([file("log"), "a torn commit"]))
    write_file("db/index", "damaged")
    expect run_command("db scan") == complaint(3, store.StoreError.index_and_log_lost.message)

    files = files_in("db")
    warned = complaint(3, "this scan is unchecked, so rows may be outdated or missing")
    expect run_command("db scan --unchecked")
      == CommandResult { ..warned, stdout: "M31\tspiral\nM87\telliptical\n" }
    expect run_command("db scan --unchecked --from M4 --to M87") == warned
    expect files_in("db") == files
  })
}

// These split the root, so the commit changes several pages.
const large_rows: Text = "A\t{"a".repeat(3000)}\nZ\t{"z".repeat(3000)}\n"

test "whatever fails, a commit is saved whole or not at all" with scenarios {
  // A chain that can't be read gets an image in place of a change, so the bytes of the log and the
  // index may vary. The scrub shows that they still rebuild every page.
  with_catalog(() => {
    check_all_or_nothing(
      "db load",
      input: large_rows,
      reads: ["db scan", "db scrub"],
      ignored_files: ["db/log", "db/index"],
    )
  })
}

test "a commit lasts once it's recovered, even if its own sync had failed" with scenarios {
  with_catalog(() => {
    check_all_or_nothing(
      "db load",
      input: large_rows,
      reads: ["db scan", "db scrub"],
      replay: "error(Disk.sync_yielding, 1, failed(other)), crash(Disk.truncate_and_reopen, 1), "
        + "late_power_loss(after_failed_sync, 1)",
      ignored_files: ["db/log", "db/index"],
    )
  })
}

test "whatever fails during a repair or upkeep, nothing is lost" with scenarios {
  command = each("db get M31", "db compact", "db scrub")
  with_catalog(() => {
    flip_bit("pages", 100)
    check_all_or_nothing(command, reads: ["db scan"])
  })
}

test "whatever fails while a scrub mends a chain, nothing is lost" with scenarios {
  with_catalog(() => {
    flip_bit("log", 60)
    check_all_or_nothing("db scrub", reads: ["db scan"])
  })
}

table Concurrent | arguments: Str {
  put            | "db put M31 barred"
  append         | "db append M31 s"
  delete         | "db delete M87"
  scan           | "db scan"
  compact        | "db compact"
  scrub          | "db scrub"
  drill          | "db drill --rounds 1 --seed 1"
}

test "two commands that meet a bad page at once act as if one ran after the other" (
  first: Concurrent,
  second: Concurrent,
) with scenarios {
  with_catalog(() => {
    flip_bit("pages", 100)
    check_concurrent(first.arguments, second.arguments, reads: ["db scan"])
  })
}

// M1, M31, M42 and M51 have a leaf each, in pages 1 to 4.
fn with_four_leaves(scene: fn()) {
  scenarios.run(main, autostart: false, () => {
    expect run_command("db init") == CommandResult {}
    expect run_command("db load", input: long_rows(["M1", "M31", "M42", "M51"])) == CommandResult {}
    scene()
  })
}

fn long_rows(keys: [Text]) -> Text { keys.map(key => "{key}\t{"x".repeat(2500)}\n").join("") }

fn lose_pages(numbers: [u32], chain_fault: Fault = :image) {
  scenarios.main_host().run_function(() => with Operator = Listener {} {
    db = store.open("db")
    for number in numbers { helpers.lose_page(db, number, chain_fault) }
  })
}

fn answer(command: Str) -> (Int, Text) {
  outcome = run_command("db {command}")
  (outcome.exit_code, outcome.stdout)
}

test "after a salvage, a lost leaf's keys can be written, and are known to be lost" with scenarios {
  with_four_leaves(() => {
    lose_pages([2])
    expect answer("salvage") == (3, "M31\tM42\n")
    expect run_command("db put M33 spiral") == CommandResult {}
    expect run_command("db get M31")
      == complaint(3, "the key may have been lost, as it's in the gap from 'M31' to before 'M42'")

    for name in ["index", "log"] { write_file("db/{name}", "damaged\n") }
    expect answer("scan --unchecked --from M2 --to M42") == (3, "M33\tspiral\n")
  })
}

test "a gap changes the answers for just its keys, until it's cleared" with scenarios {
  with_four_leaves(() => {
    lose_pages([2])
    expect answer("salvage").0 == 3
    expect answer("put M31 spiral") == (0, "") and answer("get M31") == (0, "spiral\n")
    expect run_command("db scan --from M2 --to M32") == CommandResult {
      ..complaint(3, "rows may have been lost in the gap from 'M31' to before 'M42'"),
      stdout: "M31\tspiral\n",
    }

    for command in ["delete M31", "delete M42", "compact"] { expect answer(command) == (0, "") }
    expect answer("get M31").0 == 3 and answer("get M42").0 == 1 and answer("get M3").0 == 1
    for range in ["--to M31", "--from M42", "--from M33 --to M33", "--from M34 --to M33"] {
      expect answer("scan {range}").0 == 0
    }

    expect run_command("db gaps") == CommandResult { stdout: "M31\tM42\n" }
    for command in ["gaps --clear", "gaps", "salvage"] {
      expect run_command("db {command}") == CommandResult {}
    }

    expect answer("get M31").0 == 1 and answer("scan") == (0, long_rows(["M1", "M51"]))
  })
}

test "a lost root costs no row, and new gaps join old ones" with scenarios {
  with_four_leaves(() => {
    lose_pages([0])
    expect answer("salvage") == (0, "")
    expect answer("scan") == (0, long_rows(["M1", "M31", "M42", "M51"]))

    lose_pages([1, 4])
    expect answer("salvage") == (3, "\tM31\nM51\t\n")
    lose_pages([0])
    expect answer("salvage") == (3, "\tM31\nM51\t\n")
    lose_pages([2])
    expect answer("salvage") == (3, "\tM42\nM51\t\n")
    expect answer("scan") == (3, long_rows(["M42"]))
  })
}

test "if the gaps' record is lost, every key is in a gap, and salvage records it" with scenarios {
  record_page = each(u32(2), 5)
  with_four_leaves(() => {
    lose_pages([2])
    expect answer("salvage").0 == 3
    lose_pages([record_page])
    for _ in 0..2 {
      expect answer("gaps") == (0, "\t\n") and answer("get Z").0 == 3
      expect answer("scan --from M5") == (3, long_rows(["M51"]))
      expect answer("salvage") == (3, "\t\n") and answer("scrub").0 == 0
    }
  })
}

test "salvage gives up nothing if a page is ahead, or the store won't open" with scenarios {
  ahead = each(some(u32(1)), some(u32(5)), none)
  with_four_leaves(() => {
    lose_pages([2])
    message = if ahead is some(number) {
      var pages = file("pages")
      at = Int(number) * page.size
      pages.grow_to(at + page.size, 0)
      pages[at..at + page.size].copy_from(page.Page { number, version: 2, content: [] }.encode())
      write_file("db/pages", pages)
      "page {number} is at version 2, of which the index and the log know nothing"
    } else {
      write_file("db/index", "damaged")
      "{store.StoreError.index_and_log_lost.message}"
    }

    files = files_in("db")
    expect run_command("db salvage") == complaint(3, message)
    expect files_in("db") == files
  })
}

// `gaps` is read first, so that the recovery's reports don't count as part of a scan's refusal.
test "whatever fails, a salvage happens whole or not at all" with scenarios {
  with_four_leaves(() => {
    lose_pages([0])
    check_all_or_nothing("db salvage", reads: ["db gaps", "db scan"], ignored_files: [
      "db/log", "db/index",
    ])
  })
}

// A page whose write failed is rebuilt when it's next read, and only compacting reads a freed one.
test "whatever fails, the gaps are all cleared or all kept" with scenarios {
  with_four_leaves(() => {
    lose_pages([1, 3])
    expect answer("salvage").0 == 3
    check_all_or_nothing(
      "db gaps --clear",
      reads: ["db gaps", "db scan", "db compact"],
      ignored_files: ["db/log", "db/index"],
    )
  })
}

test "a salvage and another command act as if one ran after the other" with scenarios {
  other = each("salvage", "put M33 spiral", "get M31", "gaps --clear", "scan --unchecked")
  with_four_leaves(() => {
    lose_pages([0, 2])
    check_concurrent("db salvage", "db {other}", reads: ["db scan", "db gaps"])
  })
}

test "an append adds to a value or creates it, and repairs a page on its way" with scenarios {
  scenarios.run(main, autostart: false, () => {
    (note, digits) = ("-h\tflat-fielded, 2.5\u{2033} ", "0123456789".repeat(420))
    for command in ["init", "append M31 spiral", "append -- M31 '{note}'"] {
      expect run_command("db {command}") == CommandResult {}
    }

    expect answer("inject stale 0") == (0, "")
    appended = run_command("db append M31 {digits}")
    expect appended is CommandResult { exit_code: 0, stdout: "", .. }
    expect appended.stderr.contains("repaired page 0")

    expect run_command("db append M31 'two\nlines'").exit_code == 2
    expect run_command("db append M3 ''") == CommandResult {}
    expect answer("scan") == (0, "M3\t\nM31\tspiral{note}{digits}\n")
  })
}

test "an append that's empty, or that put would refuse, changes nothing" with scenarios {
  with_catalog(() => {
    files = files_in("db")
    expect run_command("db append M31 ''") == CommandResult {}
    for folder in ["db", "other"] {
      for row in ["'a\tb' c", "'a\nb' ''", "M31 'b\nc'", "'a\tb' 'b\nc'"] {
        appended = run_command("{folder} append {row}")
        expect appended.exit_code == 2 and appended == run_command("{folder} put {row}")
      }
    }

    expect run_command("other append M31 a") == complaint(2, "there's no store there")
    expect files_in("db") == files
  })
}

// The sizes make leaves split, and rows spill into more pages.
test "appends agree with a plain map" (seed: u32) with scenarios {
  set_time_limit(120s)
  with_catalog(() => {
    var model = Map<Text, Text>(), rng = random.new(seed)
    (model["M31"], model["M87"]) = ("spiral", "elliptical")
    for step in 0..8 {
      key: Text = ["", "M3", "M31", "M87", "M".repeat(5000)][rng.below(5)]
      text = "{step}".repeat([0, 1, 120, 2500, 5000][rng.below(5)])
      expect run_command("db append '{key}' '{text}'") == CommandResult {}
      model.get_or_insert(key, "").add(text)
    }

    expected = model.keys().sorted().map(each => "{each}\t{model[each]}\n").join("")
    expect answer("scan") == (0, expected)
  })
}

test "an append never takes a row that may be lost for an empty one" with scenarios {
  text = each("note", "''")
  with_four_leaves(() => {
    lose_pages([2])
    unsalvaged = run_command("db append M31 {text}")
    expect unsalvaged.exit_code == 3 and unsalvaged == run_command("db get M31")

    expect answer("salvage") == (3, "M31\tM42\n")
    files = files_in("db")
    for key in ["M31", "M33"] {
      expect run_command("db append {key} {text}")
        == complaint(3, "the key may have been lost, as it's in the gap from 'M31' to before 'M42'")
    }

    expect files_in("db") == files
  })
}

test "a gap holds up appends to just its missing keys, until it's cleared" with scenarios {
  with_four_leaves(() => {
    lose_pages([2])
    expect answer("salvage") == (3, "M31\tM42\n")
    for command in [
      "append M3 below", "delete M42", "append M42 above", "put M31 re", "append M31 loaded",
      "gaps --clear", "append M33 new",
    ] {
      expect run_command("db {command}") == CommandResult {}
    }

    expect answer("scan --from M3 --to M5")
      == (0, "M3\tbelow\nM31\treloaded\nM33\tnew\nM42\tabove\n")
  })
}

test "if the gaps' record is lost, an append adds to rows, but creates none" with scenarios {
  with_four_leaves(() => {
    lose_pages([2])
    expect answer("salvage").0 == 3
    lose_pages([5])
    expect answer("append Z note") == (3, "") and answer("get Z") == (3, "")
    expect run_command("db append M51 y") == CommandResult {}
    expect answer("get M51") == (0, "{"x".repeat(2500)}y\n")
  })
}

test "two appends at once act as if one ran after the other" with scenarios {
  key = each("M31", "M1")
  with_catalog(() => {
    check_concurrent("db append {key} first", "db append {key} second", reads: ["db scan"])
  })
}

// Unlike a put, an append can't just be repeated, so it has to say what happened.
test "whatever fails, an append adds its text once, or says that it may not have" with scenarios {
  note = "n".repeat(5000)

  // Given both of these, `simulate` forbids building on pages whose sync has failed, although the
  // log rebuilds those. So this test makes the next run, and the power cut after it, itself.
  left_out = each(sim.FaultKind.power_loss, :error)
  with_catalog(() => {
    appended = simulate(except: [left_out], () => run_command("db append M31 {note}"))
    expect answer("append M31 !") == (0, "")
    scenarios.power_loss()

    found = answer("scan")
    is_added = found == (0, "M31\tspiral{note}!\nM87\telliptical\n")
    expect is_added or found == (0, "M31\tspiral!\nM87\telliptical\n")
    match appended.exit_code {
      0 => expect is_added
      2 if appended.stderr.contains(may_be_added) => {}
      2 | 3 => expect not is_added  // The next test checks the reason, as printing can fail here.
      else => expect appended.exit_code is 137 | 143  // It was killed.
    }
  })
}

test "an append that the log won't take changes no row, and says why" with scenarios {
  (fault, reason) = each(
    ("FileControl.append, 1, failed(full)", "the disk is full"),
    ("Disk.sync_yielding, 1, failed(other)", "the system reported an error"),
  )

  with_catalog(() => {
    appended = simulate(replay: "error({fault})", () => run_command("db append M31 s"))
    expect appended == complaint(2, "db/log: {reason}")
    expect run_command("db get M31") == CommandResult { stdout: "spiral\n" }
  })
}

test "an append warns if it fails, and then can't be cut off the log" with scenarios {
  // The simulation follows a failed sync with a power cut, which loses the commit after all.
  (fault, value) = each(("FileInfo.stat, 8", "spirals\n"), ("Disk.sync_yielding, 1", "spiral\n"))
  with_catalog(() => {
    replay = "error({fault}, failed(other)), error(Disk.truncate_and_reopen, 1, failed(other))"
    appended = simulate(replay: replay, () => run_command("db append M31 s"))
    expect appended.exit_code == 2 and appended.stderr.contains(may_be_added)
    expect answer("get M31") == (0, value)
  })
}

test "an append that's saved succeeds, even if standard output has failed" with scenarios {
  with_catalog(() => {
    simulate(replay: "error(Stdout.flush, 1, failed(other))", () => {
      expect run_command("db append M31 s") == CommandResult {}
      expect run_command("db get M31").exit_code == 2  // This is the first to meet the fault.
    })

    expect answer("get M31") == (0, "spirals\n")
  })
}

// Every file below the folder, by its name there.
fn files_in(folder: Str) -> Files {
  scenarios.main_host().edit_disk(disk => {
    var found = Files()
    for path, bytes in disk.files {
      if path.strip_prefix("{folder}/") is some(name) { found[name] = bytes }
    }

    found
  })
}

fn write_files(folder: Str, files: Files) {
  for name, bytes in files { write_file("{folder}/{name}", bytes) }
}

const every_command: List<Text> = [
  "init",
  "put M31 barred",
  "append M31 s",
  "get M31",
  "delete M31",
  "load",
  "scan",
  "scan --unchecked",
  "pages",
  "chain 0",
  "scrub",
  "salvage",
  "gaps --clear",
  "compact",
  "inject record 0",
  "drill --rounds 1 --seed 1",
]

// Makes "{top}/current" lead to "{top}/second". Returns where the first folder is afterwards.
fn switch_folder(top: Str, is_by_link: Bool) -> Text {
  scenarios.main_host().run_function(() => {
    if is_by_link {
      io.remove("./{top}/current")
      file_details.make_symlink("second", at: "./{top}/current")
    } else {
      io.rename("./{top}/first", "./{top}/moved")
      io.rename("./{top}/second", "./{top}/first")
    }
  })

  if is_by_link { "{top}/first" } else { "{top}/moved" }
}

test "whenever its folder is switched, a command finishes where it began" with scenarios {
  set_time_limit(120s)
  (command, is_by_link) = (each(every_command), each(true, false))
  with_catalog(() => {
    // The first store has a commit to recover, so that each command writes all three files.
    var first = files_in("db")
    expect answer("put M1 crab") == (0, "")
    first["log"] = file("log")
    if command == "init" { first = Map.of_pairs([("notes", copy "no store".bytes)]) }
    for setup in ["init", "put M31 other"] { expect run_command("new {setup}").exit_code == 0 }
    second = files_in("new")

    write_files("alone", first)
    expected = run_command("alone {command}", input: "M42\tnebula")
    rows_after = run_command("alone scan").stdout

    // The first operation is the one that chooses the store.
    for operation in 2..1000 {
      top = "try{operation}"
      write_files("{top}/first", first)
      write_files("{top}/second", second)
      scenarios.main_host()
        .run_function(() => { file_details.make_symlink("first", at: "./{top}/current") })

      (outcome, switched) = sim.pause_at_file_operation(
        operation,
        1m,
        () => run_command("{top}/current {command}", input: "M42\tnebula"),
        _ => switch_folder(top, is_by_link),
      )

      began_in = switched else break
      expect files_in(if is_by_link { "{top}/second" } else { "{top}/first" }) == second
      expect outcome == expected and run_command("{began_in} scan").stdout == rows_after
    }
  })
}

test "an unrelated folder isn't taken for a lost store" with scenarios {
  scenarios.run(main, autostart: false, () => {
    write_file("site/pages/home.html", "<p>M31</p>\n")
    write_file("night/log", "21:04 dome opened\n")
    write_file("plates/index", "plate 1: M31\n")
    write_file("plates/pages/1.txt", "spiral\n")
    for command in ["site get k", "night salvage", "plates put M31 spiral"] {
      expect run_command(command) == complaint(2, "there's no store there")
    }

    expect run_command("site init") == complaint(2, "'pages' is in the way of a new store")
    expect files_in("site").keys() == ["pages/home.html"]
  })
}

test "two damaged files still make a store" with scenarios {
  with_catalog(() => {
    for name in ["index", "log"] { write_file("other/{name}", "damaged\n") }
    expect run_command("other get M31") == complaint(3, store.StoreError.index_and_log_lost.message)

    for name in ["pages", "log"] { write_file("db/{name}", "cut\n") }
    salvaged = run_command("db salvage")
    expect salvaged is CommandResult { exit_code: 3, stdout: "\t\n", .. }
    expect salvaged.stderr.contains("gave up 1 lost page")
  })
}

// What a folder has under one of a store's three names. A remnant is a store's file whose start is
// damaged, which leaves nothing sound of an index.
type Occupant = nothing | subfolder | empty_file | text_file | remnant | sound_file

test "a folder is a store only if its files show it, and otherwise is left alone" (
  occupants: [Occupant; 3],
) with scenarios {
  set_time_limit(120s)
  with_four_leaves(() => {
    write_file("site/notes", "not a store's")
    var taken = List<Text>(), file_count = 0, has_sound_part = false
    for at, name in ["pages", "log", "index"] {
      occupant = occupants[at]
      match occupant {
        :nothing => continue
        :subfolder => write_file("site/{name}/{name}", file(name))
        :empty_file => write_file("site/{name}", "")
        :text_file => write_file("site/{name}", "21:04 dome opened\n".repeat(500))
        :remnant => write_file("site/{name}", concat(["x".repeat(50), file(name)[50..]]))
        :sound_file => write_file("site/{name}", file(name))
      }

      taken.push(name)
      if occupant is not :subfolder { file_count += 1 }
      if occupant is :sound_file or (occupant is :remnant and name != "index") {
        has_sound_part = true
      }
    }

    no_store = "pagemend: there's no store there\n"
    if file_count >= 2 or has_sound_part {
      expect run_command("site init") == complaint(2, "there's already a store there")
      expect run_command("site get M31").stderr != no_store
      return
    }

    files = files_in("site")
    for command in every_command.filter(command => command != "init") {
      outcome = run_command("site {command}", input: "M42\tnebula")
      expect outcome.exit_code == 2 and outcome.stderr.ends_with(no_store)
      expect files_in("site") == files
    }

    made = run_command("site init")
    expect made.exit_code == if taken.is_empty() { 0 } else { 2 }
    expect taken.all(name => made.stderr.contains("'{name}'"))
    expect taken.is_empty() or files_in("site") == files
  })
}

const mismatch = "the log and the index are from different stores"

test "another store's log or index is refused, and the right one brings the rows back"
    with scenarios {
  (name, last_step) = each(("log", "compact"), ("log", "put M42 nebula"), ("index", "scan"))
  scenarios.run(main, autostart: false, () => {
    for command in ["db init", "db put M31 spiral", "b init", "b put M31 other", "b {last_step}"] {
      expect run_command(command).exit_code == 0
    }

    own = file(name)
    write_file("db/{name}", file(name, folder: "b"))
    for command in ["get M31", "salvage"] {
      expect run_command("db {command}") == complaint(2, mismatch)
    }

    write_file("db/{name}", own)
    expect run_command("db get M31") == CommandResult { stdout: "spiral\n" }
  })
}

// Two stores with the same past have records at the same places, which is the hardest to tell.
fn make_drawn_store(folder: Str, value: Str, seed: u32, step_count: Int) {
  var rng = random.new(seed)
  expect run_command("{folder} init") == CommandResult {}
  for _ in 0..step_count {
    step = if rng.chance(0.25) { "compact" } else { "put M{rng.below(3)} {value.repeat(2500)}" }
    expect run_command("{folder} {step}") == CommandResult {}
  }
}

test "whatever two stores' pasts, no command mixes one's log or index with the other's" (seed: u32)
    with scenarios {
  set_time_limit(120s)
  var rng = random.new(seed)
  name: Text = ["log", "index"][rng.below(2)]
  scenarios.run(main, autostart: false, () => {
    make_drawn_store("db", "a", seed, rng.below(5))
    make_drawn_store("b", "b", seed ^ u32(rng.below(2)), rng.below(5))
    if rng.chance(0.3) { scenarios.remove_file("db/pages") }
    (own, had_pages) = (file(name), files_in("db").has("pages"))
    write_files("before", files_in("db"))
    rows_before = run_command("before scan").stdout

    write_file("db/{name}", file(name, folder: "b"))
    mixed = files_in("db")
    for command in every_command.filter(command => command is not "init" | "scan --unchecked") {
      expect run_command("db {command}", input: "M42\tnebula") == complaint(2, mismatch)
      expect files_in("db") == mixed
    }

    if had_pages and rng.chance(0.5) {
      scenarios.remove_file("db/{name}")
    } else {
      write_file("db/{name}", own)
    }

    expect answer("scan") == (0, rows_before)
  })
}

test "another store's commits aren't taken in, even if its log's header is damaged" (seed: u32)
    with scenarios {
  set_time_limit(120s)
  var rng = random.new(seed)
  scenarios.run(main, autostart: false, () => {
    step_count = rng.below(4)
    make_drawn_store("db", "a", seed, step_count)
    make_drawn_store("b", "b", seed, step_count + 1 + rng.below(2))
    rows_before = answer("scan")
    write_file("db/log", file("log", folder: "b"))
    flip_bit("log", 0)
    expect answer("scan") == rows_before
  })
}

// The program wrote these before stores had ids, for `init` and `put M31 spiral`.
fn write_older_store() {
  log = "097cb2765bf85daa0a00c1e830823604431d011009786d63a93453463400c1fc0183c60d73114bdd84766b87"
    + "ab36b8e6e8001f2d1af2d8010fd1d91001e0c1ab86500000004000034d33310673706972616c812389d46b91af"
    + "9c0c00c1b7e31f09786d63a9345346"
  index = "37fbfd7816c9f94683e830e27dcbf0823604431d0110a103c60daa79c5b584766b87ab36b8e6e8001f2d1a"
    + "f2d8010fd1d9100114001868"
  for (name, hex) in [("log", log), ("index", index)] {
    write_file("db/{name}", codec.from_hex(hex) else panic("it's hex"))
  }
}

test "a store from before ids still opens, and is told from a newer one" with scenarios {
  name = each("log", "index")
  scenarios.run(main, autostart: false, () => {
    write_older_store()
    expect answer("get M31") == (0, "spiral\n")
    older_index = file("index")
    for command in ["db put M1 crab", "db compact", "b init"] {
      expect run_command(command) == CommandResult {}
    }

    write_file("db/index", older_index)
    expect answer("scan") == (0, "M1\tcrab\nM31\tspiral\n")
    write_file("db/{name}", file(name, folder: "b"))
    expect run_command("db scan") == complaint(2, mismatch)
  })
}

test "if the disk won't read at all, salvage says so and gives up nothing" with scenarios {
  with_catalog(() => {
    files = files_in("db")
    failures = List.filled_by(3, at => "error(Disk.read_at, {at + 1}, failed(other))")
    salvaged = simulate(replay: failures.join(", "), () => run_command("db salvage"))
    expect salvaged.exit_code == 3 and salvaged.stdout == ""
    expect salvaged.stderr.ends_with("the disk wouldn't read, so nothing was given up\n")
    expect files_in("db") == files
  })
}

// Leaves a store whose pages were never written. If the load `is_killed`, nor was its index.
fn load_without_pages(folder: Str, rows: Str, is_killed: Bool) {
  expect run_command("{folder} init") == CommandResult {}
  index = file("index", folder)
  expect run_command("{folder} load", input: rows) == CommandResult {}
  write_file("{folder}/pages", "")
  if is_killed { write_file("{folder}/index", index) }
}

test "no command syncs more often for having more rows to repair" with scenarios {
  set_time_limit(120s)
  (command, is_killed) = (each(every_command), each(true, false))
  scenarios.run(main, autostart: false, () => {
    syncs = [4, 40].map(row_count => {
      (folder, rows) = ("db{row_count}", long_rows(List.filled_by(row_count, id => "M{30 + id}")))
      load_without_pages(folder, rows, is_killed)
      earlier = Disk.sync_yielding.calls.size
      outcome = run_command("{folder} {command}", input: rows)
      count = Disk.sync_yielding.calls.size - earlier

      // Each page's repair is reported once, by this command or the scrub, and it lasts.
      scenarios.power_loss()
      reports = outcome.stderr + run_command("{folder} scrub").stderr
      if not outcome.stderr.contains("injected") {
        expect reports.count("repaired page") == row_count + 1
      }

      count
    })

    expect syncs[1] == syncs[0]
  })
}

test "whatever fails while many pages are repaired, nothing is lost" with scenarios {
  (command, is_killed) = each(("get M31", true), ("scrub", false), ("scan", false))
  left_out = each(sim.FaultKind.power_loss, :error)  // The test of a failing append says why.
  scenarios.run(main, autostart: false, () => {
    load_without_pages("db", large_rows, is_killed)
    _ = simulate(except: [left_out], () => run_command("db {command}"))
    expect answer("scan") == (0, large_rows)
    scenarios.power_loss()
    expect answer("scan") == (0, large_rows) and answer("scrub").0 == 0
  })
}
