// Adding to the end of a value.
import random
import sim
import server/scenarios { CommandResult, run_command }
import ../commands { may_be_added }
import ../main {
  answer, complaint, files_in, lose_pages, with_catalog, with_four_leaves, with_machine,
}
import ../replays

test "an append adds to a value or creates it, and repairs a page on its way" with scenarios {
  with_machine(() => {
    (note, digits) = ("-h\tflat-fielded, 2.5\u{2033} ", "0123456789".repeat(420))
    for command in ["init", "append M31 spiral", "append -- M31 '{note}'"] {
      expect run_command("db {command}") == CommandResult {}
    }

    expect answer("inject stale 0") == (0, "")
    appended = run_command("db append M31 {digits}")
    expect appended is CommandResult { exit_code: 0, stdout: "", .. }
    expect appended.stderr.contains("repaired page 0")

    expect run_command("db append M31 'two\nlines'").exit_code == 2
    expect run_command("db append M3 ''") == CommandResult {}
    expect answer("scan") == (0, "M3\t\nM31\tspiral{note}{digits}\n")
  })
}

test "an append that's empty, or that put would refuse, changes nothing" with scenarios {
  with_catalog(() => {
    files = files_in("db")
    expect run_command("db append M31 ''") == CommandResult {}
    for folder in ["db", "other"] {
      for row in ["'a\tb' c", "'a\nb' ''", "M31 'b\nc'", "'a\tb' 'b\nc'"] {
        appended = run_command("{folder} append {row}")
        expect appended.exit_code == 2 and appended == run_command("{folder} put {row}")
      }
    }

    expect run_command("other append M31 a") == complaint(2, "there's no store there")
    expect files_in("db") == files
  })
}

// The sizes make leaves split, and rows spill into more pages.
test "appends agree with a plain map" (seed: u32) with scenarios {
  set_time_limit(120s)
  with_catalog(() => {
    var model = Map<Text, Text>(), rng = random.new(seed)
    (model["M31"], model["M87"]) = ("spiral", "elliptical")
    for step in 0..8 {
      key: Text = ["", "M3", "M31", "M87", "M".repeat(5000)][rng.below(5)]
      text = "{step}".repeat([0, 1, 120, 2500, 5000][rng.below(5)])
      expect run_command("db append '{key}' '{text}'") == CommandResult {}
      model.get_or_insert(key, "").add(text)
    }

    expected = model.keys().sorted().map(each => "{each}\t{model[each]}\n").join("")
    expect answer("scan") == (0, expected)
  })
}

test "an append never takes a row that may be lost for an empty one" with scenarios {
  text = each("note", "''")
  with_four_leaves(() => {
    lose_pages([2])
    unsalvaged = run_command("db append M31 {text}")
    expect unsalvaged.exit_code == 3 and unsalvaged == run_command("db get M31")

    expect answer("salvage") == (3, "M31\tM42\n")
    files = files_in("db")
    for key in ["M31", "M33"] {
      expect run_command("db append {key} {text}")
        == complaint(3, "the key may have been lost, as it's in the gap from 'M31' to before 'M42'")
    }

    expect files_in("db") == files
  })
}

test "a gap holds up appends to just its missing keys, until it's cleared" with scenarios {
  with_four_leaves(() => {
    lose_pages([2])
    expect answer("salvage") == (3, "M31\tM42\n")
    for command in [
      "append M3 below", "delete M42", "append M42 above", "put M31 re", "append M31 loaded",
      "gaps --clear", "append M33 new",
    ] {
      expect run_command("db {command}") == CommandResult {}
    }

    expect answer("scan --from M3 --to M5")
      == (0, "M3\tbelow\nM31\treloaded\nM33\tnew\nM42\tabove\n")
  })
}

test "if the gaps' record is lost, an append adds to rows, but creates none" with scenarios {
  with_four_leaves(() => {
    lose_pages([2])
    expect answer("salvage").0 == 3
    lose_pages([5])
    expect answer("append Z note") == (3, "") and answer("get Z") == (3, "")
    expect run_command("db append M51 y") == CommandResult {}
    expect answer("get M51") == (0, "{"x".repeat(2500)}y\n")
  })
}

// Unlike a put, an append can't just be repeated, so it has to say what happened.
test "whatever fails, an append adds its text once, or says that it may not have" with scenarios {
  note = "n".repeat(5000)

  // Given both of these, `simulate` forbids building on pages whose sync has failed, although the
  // log rebuilds those. So this test makes the next run, and the power cut after it, itself.
  left_out = each(sim.FaultKind.power_loss, :error)
  with_catalog(() => {
    appended = simulate(except: [left_out], () => run_command("db append M31 {note}"))
    expect answer("append M31 !") == (0, "")
    scenarios.power_loss()

    found = answer("scan")
    is_added = found == (0, "M31\tspiral{note}!\nM87\telliptical\n")
    expect is_added or found == (0, "M31\tspiral!\nM87\telliptical\n")
    match appended.exit_code {
      0 => expect is_added
      2 if appended.stderr.contains(may_be_added) => {}
      2 | 3 => expect not is_added  // The next test checks the reason, as printing can fail here.
      else => expect appended.exit_code is 137 | 143  // It was killed.
    }
  })
}

test "an append that the log won't take changes no row, and says why" with scenarios {
  (fault, reason) = each(
    (replays.failed_log_append, "the disk is full"),
    (replays.failed_log_sync, "the system reported an error"),
  )

  with_catalog(() => {
    appended = simulate(replay: fault, () => run_command("db append M31 s"))
    expect appended == complaint(2, "db/log: {reason}")
    expect run_command("db get M31") == CommandResult { stdout: "spiral\n" }
  })
}

test "an append warns if it fails, and then can't be cut off the log" with scenarios {
  // The simulation follows a failed sync with a power cut, which loses the commit after all.
  (fault, value) =
    each((replays.failed_check_after_log_sync, "spirals\n"), (replays.failed_log_sync, "spiral\n"))
  with_catalog(() => {
    replay = replays.all_of([fault, replays.failed_log_cut])
    appended = simulate(replay: replay, () => run_command("db append M31 s"))
    expect appended.exit_code == 2 and appended.stderr.contains(may_be_added)
    expect answer("get M31") == (0, value)
  })
}

test "an append that's saved succeeds, even if standard output has failed" with scenarios {
  with_catalog(() => {
    simulate(replay: replays.failed_output, () => {
      expect run_command("db append M31 s") == CommandResult {}
      expect run_command("db get M31").exit_code == 2  // This is the first to meet the fault.
    })

    expect answer("get M31") == (0, "spirals\n")
  })
}
