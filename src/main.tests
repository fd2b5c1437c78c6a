// These tests run the real main on a simulated machine. So do those in scenarios/, which share the
// helpers here.
import server/scenarios { CommandResult, read_file_bytes, run_command, write_file }
import ./helpers { Files, Listener }
import ./store

pub fn with_machine(scene: fn()) { scenarios.run(main, autostart: false, scene) }

// The store has one page, which is at version 2: an image and one change.
pub fn with_catalog(scene: fn()) {
  with_machine(() => {
    for command in ["init --chain-limit 2", "put M31 spiral", "put M87 elliptical"] {
      expect run_command("db {command}") == CommandResult {}
    }

    scene()
  })
}

// M1, M31, M42 and M51 have a leaf each, in pages 1 to 4.
pub fn with_four_leaves(scene: fn()) {
  with_machine(() => {
    expect run_command("db init") == CommandResult {}
    expect run_command("db load", input: long_rows(["M1", "M31", "M42", "M51"])) == CommandResult {}
    scene()
  })
}

pub fn long_rows(keys: [Text]) -> Text { keys.map(key => "{key}\t{"x".repeat(2500)}\n").join("") }

// These split the root, so the commit changes several pages.
pub const large_rows: Text = "A\t{"a".repeat(3000)}\nZ\t{"z".repeat(3000)}\n"

pub const every_command: List<Text> = [
  "init",
  "put M31 barred",
  "append M31 s",
  "get M31",
  "delete M31",
  "load",
  "scan",
  "scan --unchecked",
  "pages",
  "chain 0",
  "scrub",
  "salvage",
  "gaps --clear",
  "compact",
  "inject record 0",
  "drill --rounds 1 --seed 1",
]

// Runs a command on the store db, and returns its exit code and output.
pub fn answer(command: Str) -> (Int, Text) {
  outcome = run_command("db {command}")
  (outcome.exit_code, outcome.stdout)
}

pub fn complaint(exit_code: Int, message: Str) -> CommandResult {
  CommandResult { exit_code, stderr: "pagemend: {message}\n" }
}

pub fn file(name: Str, folder: Str = "db") -> List<u8> {
  read_file_bytes("{folder}/{name}") else panic("the store has this file")
}

// Every file below the folder, by its name there.
pub fn files_in(folder: Str) -> Files {
  scenarios.main_host().edit_disk(disk => {
    var found = Files()
    for path, bytes in disk.files {
      if path.strip_prefix("{folder}/") is some(name) { found[name] = bytes }
    }

    found
  })
}

pub fn write_files(folder: Str, files: Files) {
  for name, bytes in files { write_file("{folder}/{name}", bytes) }
}

pub fn flip_bit(name: Str, at: Size) {
  var bytes = file(name)
  bytes[at] ^= 1
  write_file("db/{name}", bytes)
}

pub fn lose_pages(numbers: [u32]) {
  scenarios.main_host().run_function(() => with Operator = Listener {} {
    db = store.open("db")
    for number in numbers { helpers.lose_page(db, number, chain_fault: :image) }
  })
}

test "keys are set, read, listed and deleted" with scenarios {
  with_catalog(() => {
    expect run_command("db get M31") == CommandResult { stdout: "spiral\n" }
    expect run_command("db load", input: "M42\tcloud\n\nM1\ta\tb\nM42\tnebula") == CommandResult {}
    for _ in 0..2 { expect run_command("db delete M31") == CommandResult {} }
    expect run_command("db get M31") == complaint(1, "no such key")
    expect run_command("db scan")
      == CommandResult { stdout: "M1\ta\tb\nM42\tnebula\nM87\telliptical\n" }
    expect run_command("db scan --from M42 --to M87") == CommandResult { stdout: "M42\tnebula\n" }
  })
}

test "a wrong request is refused, and changes nothing" with scenarios {
  with_catalog(() => {
    log = file("log")
    expect run_command("db init") == complaint(2, "there's already a store there")
    expect run_command("other get M31") == complaint(2, "there's no store there")
    expect run_command("db put 'a\tb' c")
      == complaint(2, "a key can't contain a tab or a line feed")
    expect run_command("db put a 'b\nc'") == complaint(2, "a value can't contain a line feed")
    expect run_command("db load", input: "a\t1\nb\n")
      == complaint(2, "line 2: expected a key, a tab and a value")
    expect file("log") == log
  })
}

test "a load's odd lines are kept as they came, through a fault, a scrub and a drill"
    with scenarios {
  with_machine(() => {
    expect answer("init --chain-limit 2") == (0, "")
    expect run_command("db load", input: "M87\telliptical\r\n\nM31\told\nM31\tspir")
      == CommandResult {}
    expect run_command("db inject tear 0")
      == complaint(0, "injected a fault: garbled the second half of page 0")
    line = "page 0: version 1, 30 bytes, 0 of 2 changes since its image"
    expect answer("pages") == (0, "{line}; damaged: its checksum is wrong\n")

    for (command, summary) in [
      ("scrub", "pages: 0 sound, 1 repaired, 0 reimaged, 0 lost\n"),
      ("drill --rounds 5 --seed 7", "5 of 5 pages were rebuilt byte for byte (seed 7)\n"),
    ] {
      outcome = run_command("db {command}")
      expect outcome.exit_code == 0 and outcome.stdout == summary
      expect outcome.stderr.contains("repaired")
    }

    expect run_command("db get M3") == complaint(1, "no such key")
    expect answer("scan") == (0, "M31\tspir\nM87\telliptical\r\n")
  })
}
