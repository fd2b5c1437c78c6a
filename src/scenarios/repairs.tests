// What the commands print and do about bad pages and their chains.
import server/scenarios { CommandResult, run_command, write_file }
import ../main { complaint, file, files_in, flip_bit, with_catalog, with_machine }
import ../replays
import ../store

test "a request that finds an outdated page is answered, and reports the repair" with scenarios {
  with_catalog(() => {
    stale = file("pages")
    expect run_command("db put M31 barred") == CommandResult {}
    healthy = file("pages")
    write_file("db/pages", stale)
    expect run_command("db get M31") == CommandResult {
      stdout: "barred\n",
      stderr: "pagemend: repaired page 0: it has a valid checksum, but is outdated at version 2; "
        + "rebuilt version 3 from the image of version 1 and 2 changes\n",
    }

    expect file("pages") == healthy
  })
}

test "a request that needs a lost page reports the broken chain" with scenarios {
  with_catalog(() => {
    position = file("log").size
    expect run_command("db put M31 barred") == CommandResult {}
    flip_bit("log", position)
    flip_bit("pages", 100)
    message = "page 0 is lost: its checksum is wrong, and its chain is broken: "
      + "the record for version 3 at log offset {position} is missing or damaged"
    for command in ["get M31", "scan", "put M1 crab"] {
      expect run_command("db {command}") == complaint(3, message)
    }

    expect run_command("db scrub") == CommandResult {
      ..complaint(3, message),
      stdout: "pages: 0 sound, 0 repaired, 0 reimaged, 1 lost\n",
    }
  })
}

test "a catalog doesn't pass for empty if its index and log go back to the start" with scenarios {
  with_catalog(() => {
    expect run_command("empty init --chain-limit 2") == CommandResult {}
    for name in ["index", "log"] { write_file("db/{name}", file(name, folder: "empty")) }
    pages = file("pages")
    for command in ["get M31", "scan", "put M1 crab", "scrub"] {
      expect run_command("db {command}")
        == complaint(3, store.StoreError.index_and_log_lost.message)
    }

    expect file("pages") == pages
  })
}

test "a scrub fails if it can't write a page back" with scenarios {
  with_catalog(() => {
    flip_bit("pages", 100)
    scrubbed = simulate(replay: replays.failed_page_write(1), () => run_command("db scrub"))
    expect scrubbed.exit_code == 2
    expect scrubbed.stdout == "pages: 0 sound, 0 repaired, 0 reimaged, 0 lost, 1 not written\n"
  })
}

test "a free page that's lost isn't lost data, and doesn't stop upkeep" with scenarios {
  command = each("scrub", "compact")
  with_catalog(() => {
    expect run_command("db load", input: "M31\t{"x".repeat(5000)}") == CommandResult {}
    for change in ["delete M87", "delete M31", "put M31 spiral"] {
      expect run_command("db {change}") == CommandResult {}
    }

    for fault in ["record 1", "zero 1 --allow-loss"] {
      expect run_command("db inject {fault}").exit_code == 0
    }

    mended = run_command("db {command}")
    expect mended.exit_code == 0 and mended.stderr.contains("page 1 is damaged, but holds no data")
    expect run_command("db scrub").exit_code == 0
    expect run_command("db scan") == CommandResult { stdout: "M31\tspiral\n" }
  })
}

test "a full chain gives way to a fresh image" with scenarios {
  with_catalog(() => {
    expect run_command("db put M31 spirals") == CommandResult {}
    steps = run_command("db chain 0").stdout.lines().map(line => "{line.cut(':').1 else ""}")
    expect steps == [" image of 16 bytes", " change at byte 16, -0 +15", " change at byte 9, -7 +8"]

    position = file("log").size
    expect run_command("db delete M31") == CommandResult {}
    expect run_command("db chain 0").stdout
      == "version 4 at log offset {position}: image of 20 bytes\n"
  })
}

test "by default, a chain is full at 16 changes" with scenarios {
  with_machine(() => {
    expect run_command("db init") == CommandResult {}
    for writes in 0..18 {
      expect run_command("db put M31 {writes}") == CommandResult {}
      expect run_command("db chain 0").stdout.count("change at") == writes % 17
    }
  })
}

test "the listings show damage, and leave it" with scenarios {
  with_catalog(() => {
    position = file("log").size
    expect run_command("db delete M31") == CommandResult {}
    line = "page 0: version 3, 20 bytes, 2 of 2 changes since its image"
    expect run_command("db pages") == CommandResult { stdout: "{line}\n" }

    flip_bit("pages", 100)
    damaged = "{line}; damaged: its checksum is wrong"
    expect run_command("db pages") == CommandResult { stdout: "{damaged}\n" }

    flip_bit("log", position)
    broken = "the record for version 3 at log offset {position} is missing or damaged"
    expect run_command("db pages").stdout == "{damaged}; broken chain: {broken}\n"
    expect run_command("db chain 0") == complaint(2, "page 0's chain is broken: {broken}")
  })
}

test "an unchecked scan reads a store that refuses to open, and changes nothing" with scenarios {
  with_catalog(() => {
    write_file("db/log", concat([file("log"), "a torn commit"]))
    write_file("db/index", "damaged")
    expect run_command("db scan") == complaint(3, store.StoreError.index_and_log_lost.message)

    files = files_in("db")
    warned = complaint(3, "this scan is unchecked, so rows may be outdated or missing")
    expect run_command("db scan --unchecked")
      == CommandResult { ..warned, stdout: "M31\tspiral\nM87\telliptical\n" }
    expect run_command("db scan --unchecked --from M4 --to M87") == warned
    expect files_in("db") == files
  })
}
