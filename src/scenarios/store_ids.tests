// Files from another store, and stores from before there were ids.
import codec
import random
import server/scenarios { CommandResult, run_command, write_file }
import ../main {
  answer, complaint, every_command, file, files_in, flip_bit, with_machine, write_files,
}

const mismatch = "the log and the index are from different stores"

// Two stores with the same past have records at the same places, which is the hardest to tell.
fn make_drawn_store(folder: Str, value: Str, seed: u32, step_count: Int) {
  var rng = random.new(seed)
  expect run_command("{folder} init") == CommandResult {}
  for _ in 0..step_count {
    step = if rng.chance(0.25) { "compact" } else { "put M{rng.below(3)} {value.repeat(2500)}" }
    expect run_command("{folder} {step}") == CommandResult {}
  }
}

// The program wrote these before stores had ids, for `init` and `put M31 spiral`.
fn write_older_store() {
  log = "097cb2765bf85daa0a00c1e830823604431d011009786d63a93453463400c1fc0183c60d73114bdd84766b87"
    + "ab36b8e6e8001f2d1af2d8010fd1d91001e0c1ab86500000004000034d33310673706972616c812389d46b91af"
    + "9c0c00c1b7e31f09786d63a9345346"
  index = "37fbfd7816c9f94683e830e27dcbf0823604431d0110a103c60daa79c5b584766b87ab36b8e6e8001f2d1a"
    + "f2d8010fd1d9100114001868"
  for (name, hex) in [("log", log), ("index", index)] {
    write_file("db/{name}", codec.from_hex(hex) else panic("it's hex"))
  }
}

test "another store's log or index is refused, and the right one brings the rows back"
    with scenarios {
  (name, last_step) = each(("log", "compact"), ("log", "put M42 nebula"), ("index", "scan"))
  with_machine(() => {
    for command in ["db init", "db put M31 spiral", "b init", "b put M31 other", "b {last_step}"] {
      expect run_command(command).exit_code == 0
    }

    own = file(name)
    write_file("db/{name}", file(name, folder: "b"))
    for command in ["get M31", "salvage"] {
      expect run_command("db {command}") == complaint(2, mismatch)
    }

    write_file("db/{name}", own)
    expect run_command("db get M31") == CommandResult { stdout: "spiral\n" }
  })
}

test "whatever two stores' pasts, no command mixes one's log or index with the other's" (seed: u32)
    with scenarios {
  set_time_limit(120s)
  var rng = random.new(seed)
  name: Text = ["log", "index"][rng.below(2)]
  with_machine(() => {
    make_drawn_store("db", "a", seed, rng.below(5))
    make_drawn_store("b", "b", seed ^ u32(rng.below(2)), rng.below(5))
    if rng.chance(0.3) { scenarios.remove_file("db/pages") }
    (own, had_pages) = (file(name), files_in("db").has("pages"))
    write_files("before", files_in("db"))
    rows_before = run_command("before scan").stdout

    write_file("db/{name}", file(name, folder: "b"))
    mixed = files_in("db")
    for command in every_command.filter(command => command is not "init" | "scan --unchecked") {
      expect run_command("db {command}", input: "M42\tnebula") == complaint(2, mismatch)
      expect files_in("db") == mixed
    }

    if had_pages and rng.chance(0.5) {
      scenarios.remove_file("db/{name}")
    } else {
      write_file("db/{name}", own)
    }

    expect answer("scan") == (0, rows_before)
  })
}

test "another store's commits aren't taken in, even if its log's header is damaged" (seed: u32)
    with scenarios {
  set_time_limit(120s)
  var rng = random.new(seed)
  with_machine(() => {
    step_count = rng.below(4)
    make_drawn_store("db", "a", seed, step_count)
    make_drawn_store("b", "b", seed, step_count + 1 + rng.below(2))
    rows_before = answer("scan")
    write_file("db/log", file("log", folder: "b"))
    flip_bit("log", 0)
    expect answer("scan") == rows_before
  })
}

test "a store from before ids still opens, and is told from a newer one" with scenarios {
  name = each("log", "index")
  with_machine(() => {
    write_older_store()
    expect answer("get M31") == (0, "spiral\n")
    older_index = file("index")
    for command in ["db put M1 crab", "db compact", "b init"] {
      expect run_command(command) == CommandResult {}
    }

    write_file("db/index", older_index)
    expect answer("scan") == (0, "M1\tcrab\nM31\tspiral\n")
    write_file("db/{name}", file(name, folder: "b"))
    expect run_command("db scan") == complaint(2, mismatch)
  })
}
