// Faults that are injected on purpose.
import server/scenarios { CommandResult, run_command }
import ../main { answer, complaint, with_catalog }
import ../replays

test "a fault is injected by one command, and repaired by the next" with scenarios {
  with_catalog(() => {
    expect run_command("db inject zero 1") == complaint(2, "there's no page 1")
    expect run_command("db inject zero 0")
      == CommandResult { stderr: "pagemend: injected a fault: zeroed page 0\n" }
    expect run_command("db scrub").stdout == "pages: 0 sound, 1 repaired, 0 reimaged, 0 lost\n"

    expect answer("inject image 0") == (0, "")
    expect run_command("db inject flip 0").exit_code == 2
    expect answer("inject flip 0 --allow-loss") == (0, "")
    expect run_command("db get M31").exit_code == 3
  })
}

test "a drill reports each fault and each repair, and a seed repeats it" with scenarios {
  with_catalog(() => {
    first = run_command("db drill --rounds 5 --seed 7")
    expect first.exit_code == 0
    expect first.stdout == "5 of 5 pages were rebuilt byte for byte (seed 7)\n"
    expect first.stderr.count("injected a fault") == 5 and first.stderr.count("repaired page") == 5
    expect run_command("db drill --rounds 5 --seed 7") == first
  })
}

test "a drill fails if a page isn't the same afterwards" with scenarios {
  with_catalog(() => {
    failed_repair = replays.failed_page_write(2)
    drilled = simulate(replay: failed_repair, () => run_command("db drill --rounds 1 --seed 7"))
    expect drilled.exit_code == 2
    expect drilled.stdout == "0 of 1 pages were rebuilt byte for byte (seed 7)\n"
  })
}
