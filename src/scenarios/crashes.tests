// Commits and repairs, through kills, power cuts and a failing disk.
import sim
import server/scenarios { CommandResult, check_all_or_nothing, run_command, write_file }
import ../main {
  answer, every_command, file, flip_bit, large_rows, long_rows, with_catalog, with_machine,
}
import ../replays

// Leaves a store whose pages were never written. If the load `is_killed`, nor was its index.
fn load_without_pages(folder: Str, rows: Str, is_killed: Bool) {
  expect run_command("{folder} init") == CommandResult {}
  index = file("index", folder)
  expect run_command("{folder} load", input: rows) == CommandResult {}
  write_file("{folder}/pages", "")
  if is_killed { write_file("{folder}/index", index) }
}

test "whatever fails, a commit is saved whole or not at all" with scenarios {
  // A chain that can't be read gets an image in place of a change, so the bytes of the log and the
  // index may vary. The scrub shows that they still rebuild every page.
  with_catalog(() => {
    check_all_or_nothing(
      "db load",
      input: large_rows,
      reads: ["db scan", "db scrub"],
      ignored_files: ["db/log", "db/index"],
    )
  })
}

test "a commit lasts once it's recovered, even if its own sync had failed" with scenarios {
  with_catalog(() => {
    check_all_or_nothing(
      "db load",
      input: large_rows,
      reads: ["db scan", "db scrub"],
      replay: replays.all_of([
        replays.failed_log_sync,
        replays.kill_at_log_cut,
        replays.power_cut_after_failed_sync,
      ]),
      ignored_files: ["db/log", "db/index"],
    )
  })
}

test "whatever fails during a repair or upkeep, nothing is lost" with scenarios {
  command = each("db get M31", "db compact", "db scrub")
  with_catalog(() => {
    flip_bit("pages", 100)
    check_all_or_nothing(command, reads: ["db scan"])
  })
}

test "whatever fails while a scrub mends a chain, nothing is lost" with scenarios {
  with_catalog(() => {
    flip_bit("log", 60)
    check_all_or_nothing("db scrub", reads: ["db scan"])
  })
}

test "no command syncs more often for having more rows to repair" with scenarios {
  set_time_limit(120s)
  (command, is_killed) = (each(every_command), each(true, false))
  with_machine(() => {
    syncs = [4, 40].map(row_count => {
      (folder, rows) = ("db{row_count}", long_rows(List.filled_by(row_count, id => "M{30 + id}")))
      load_without_pages(folder, rows, is_killed)
      earlier = Disk.sync_yielding.calls.size
      outcome = run_command("{folder} {command}", input: rows)
      count = Disk.sync_yielding.calls.size - earlier

      // Each page's repair is reported once, by this command or the scrub, and it lasts.
      scenarios.power_loss()
      reports = outcome.stderr + run_command("{folder} scrub").stderr
      if not outcome.stderr.contains("injected") {
        expect reports.count("repaired page") == row_count + 1
      }

      count
    })

    expect syncs[1] == syncs[0]
  })
}

test "whatever fails while many pages are repaired, nothing is lost" with scenarios {
  (command, is_killed) = each(("get M31", true), ("scrub", false), ("scan", false))
  left_out = each(sim.FaultKind.power_loss, :error)  // appends.tests says why.
  with_machine(() => {
    load_without_pages("db", large_rows, is_killed)
    _ = simulate(except: [left_out], () => run_command("db {command}"))
    expect answer("scan") == (0, large_rows)
    scenarios.power_loss()
    expect answer("scan") == (0, large_rows) and answer("scrub").0 == 0
  })
}
