// Salvage, and the gaps that it leaves.
import server/scenarios { CommandResult, check_all_or_nothing, run_command, write_file }
import ../main {
  answer, complaint, file, files_in, long_rows, lose_pages, with_catalog, with_four_leaves,
}
import ../page
import ../replays
import ../store

test "after a salvage, a lost leaf's keys can be written, and are known to be lost" with scenarios {
  with_four_leaves(() => {
    lose_pages([2])
    expect answer("salvage") == (3, "M31\tM42\n")
    expect run_command("db put M33 spiral") == CommandResult {}
    expect run_command("db get M31")
      == complaint(3, "the key may have been lost, as it's in the gap from 'M31' to before 'M42'")

    for name in ["index", "log"] { write_file("db/{name}", "damaged\n") }
    expect answer("scan --unchecked --from M2 --to M42") == (3, "M33\tspiral\n")
  })
}

test "a gap changes the answers for just its keys, until it's cleared" with scenarios {
  with_four_leaves(() => {
    lose_pages([2])
    expect answer("salvage").0 == 3
    expect answer("put M31 spiral") == (0, "") and answer("get M31") == (0, "spiral\n")
    expect run_command("db scan --from M2 --to M32") == CommandResult {
      ..complaint(3, "rows may have been lost in the gap from 'M31' to before 'M42'"),
      stdout: "M31\tspiral\n",
    }

    for command in ["delete M31", "delete M42", "compact"] { expect answer(command) == (0, "") }
    expect answer("get M31").0 == 3 and answer("get M42").0 == 1 and answer("get M3").0 == 1
    for range in ["--to M31", "--from M42", "--from M33 --to M33", "--from M34 --to M33"] {
      expect answer("scan {range}").0 == 0
    }

    expect run_command("db gaps") == CommandResult { stdout: "M31\tM42\n" }
    for command in ["gaps --clear", "gaps", "salvage"] {
      expect run_command("db {command}") == CommandResult {}
    }

    expect answer("get M31").0 == 1 and answer("scan") == (0, long_rows(["M1", "M51"]))
  })
}

test "a lost root costs no row, and new gaps join old ones" with scenarios {
  with_four_leaves(() => {
    lose_pages([0])
    expect answer("salvage") == (0, "")
    expect answer("scan") == (0, long_rows(["M1", "M31", "M42", "M51"]))

    lose_pages([1, 4])
    expect answer("salvage") == (3, "\tM31\nM51\t\n")
    lose_pages([0])
    expect answer("salvage") == (3, "\tM31\nM51\t\n")
    lose_pages([2])
    expect answer("salvage") == (3, "\tM42\nM51\t\n")
    expect answer("scan") == (3, long_rows(["M42"]))
  })
}

test "if the gaps' record is lost, every key is in a gap, and salvage records it" with scenarios {
  record_page = each(u32(2), 5)
  with_four_leaves(() => {
    lose_pages([2])
    expect answer("salvage").0 == 3
    lose_pages([record_page])
    for _ in 0..2 {
      expect answer("gaps") == (0, "\t\n") and answer("get Z").0 == 3
      expect answer("scan --from M5") == (3, long_rows(["M51"]))
      expect answer("salvage") == (3, "\t\n") and answer("scrub").0 == 0
    }
  })
}

test "salvage gives up nothing if a page is ahead, or the store won't open" with scenarios {
  ahead = each(some(u32(1)), some(u32(5)), none)
  with_four_leaves(() => {
    lose_pages([2])
    message = if ahead is some(number) {
      var pages = file("pages")
      at = Int(number) * page.size
      pages.grow_to(at + page.size, 0)
      pages[at..at + page.size].copy_from(page.Page { number, version: 2, content: [] }.encode())
      write_file("db/pages", pages)
      "page {number} is at version 2, of which the index and the log know nothing"
    } else {
      write_file("db/index", "damaged")
      "{store.StoreError.index_and_log_lost.message}"
    }

    files = files_in("db")
    expect run_command("db salvage") == complaint(3, message)
    expect files_in("db") == files
  })
}

test "if the disk won't read at all, salvage says so and gives up nothing" with scenarios {
  with_catalog(() => {
    files = files_in("db")
    replay = replays.all_of([
      replays.failed_header_read,
      replays.failed_header_reread,
      replays.failed_newest_record_read,
    ])
    salvaged = simulate(replay: replay, () => run_command("db salvage"))
    expect salvaged.exit_code == 3 and salvaged.stdout == ""
    expect salvaged.stderr.ends_with("the disk wouldn't read, so nothing was given up\n")
    expect files_in("db") == files
  })
}

// `gaps` is read first, so that the recovery's reports don't count as part of a scan's refusal.
test "whatever fails, a salvage happens whole or not at all" with scenarios {
  with_four_leaves(() => {
    lose_pages([0])
    check_all_or_nothing("db salvage", reads: ["db gaps", "db scan"], ignored_files: [
      "db/log", "db/index",
    ])
  })
}

// A page whose write failed is rebuilt when it's next read, and only compacting reads a freed one.
test "whatever fails, the gaps are all cleared or all kept" with scenarios {
  with_four_leaves(() => {
    lose_pages([1, 3])
    expect answer("salvage").0 == 3
    check_all_or_nothing(
      "db gaps --clear",
      reads: ["db gaps", "db scan", "db compact"],
      ignored_files: ["db/log", "db/index"],
    )
  })
}
