// Which folders hold a store, and which one a command stays with.
import file_details
import io
import sim
import server/scenarios { CommandResult, run_command, write_file }
import ../main {
  answer, complaint, every_command, file, files_in, with_catalog, with_four_leaves, with_machine,
  write_files,
}
import ../store

// Makes "{top}/current" lead to "{top}/second". Returns where the first folder is afterwards.
fn switch_folder(top: Str, is_by_link: Bool) -> Text {
  scenarios.main_host().run_function(() => {
    if is_by_link {
      io.remove("./{top}/current")
      file_details.make_symlink("second", at: "./{top}/current")
    } else {
      io.rename("./{top}/first", "./{top}/moved")
      io.rename("./{top}/second", "./{top}/first")
    }
  })

  if is_by_link { "{top}/first" } else { "{top}/moved" }
}

// What a folder has under one of a store's three names. A remnant is a store's file whose start is
// damaged, which leaves nothing sound of an index.
type Occupant = nothing | subfolder | empty_file | text_file | remnant | sound_file

test "whenever its folder is switched, a command finishes where it began" with scenarios {
  set_time_limit(120s)
  (command, is_by_link) = (each(every_command), each(true, false))
  with_catalog(() => {
    // The first store has a commit to recover, so that each command writes all three files.
    var first = files_in("db")
    expect answer("put M1 crab") == (0, "")
    first["log"] = file("log")
    if command == "init" { first = Map.of_pairs([("notes", copy "no store".bytes)]) }
    for setup in ["init", "put M31 other"] { expect run_command("new {setup}").exit_code == 0 }
    second = files_in("new")

    write_files("alone", first)
    expected = run_command("alone {command}", input: "M42\tnebula")
    rows_after = run_command("alone scan").stdout

    // The first operation is the one that chooses the store.
    for operation in 2..1000 {
      top = "try{operation}"
      write_files("{top}/first", first)
      write_files("{top}/second", second)
      scenarios.main_host()
        .run_function(() => { file_details.make_symlink("first", at: "./{top}/current") })

      (outcome, switched) = sim.pause_at_file_operation(
        operation,
        1m,
        () => run_command("{top}/current {command}", input: "M42\tnebula"),
        _ => switch_folder(top, is_by_link),
      )

      began_in = switched else break
      expect files_in(if is_by_link { "{top}/second" } else { "{top}/first" }) == second
      expect outcome == expected and run_command("{began_in} scan").stdout == rows_after
    }
  })
}

test "an unrelated folder isn't taken for a lost store" with scenarios {
  with_machine(() => {
    write_file("site/pages/home.html", "<p>M31</p>\n")
    write_file("night/log", "21:04 dome opened\n")
    write_file("plates/index", "plate 1: M31\n")
    write_file("plates/pages/1.txt", "spiral\n")
    for command in ["site get k", "night salvage", "plates put M31 spiral"] {
      expect run_command(command) == complaint(2, "there's no store there")
    }

    expect run_command("site init") == complaint(2, "'pages' is in the way of a new store")
    expect files_in("site").keys() == ["pages/home.html"]
  })
}

test "two damaged files still make a store" with scenarios {
  with_catalog(() => {
    for name in ["index", "log"] { write_file("other/{name}", "damaged\n") }
    expect run_command("other get M31") == complaint(3, store.StoreError.index_and_log_lost.message)

    for name in ["pages", "log"] { write_file("db/{name}", "cut\n") }
    salvaged = run_command("db salvage")
    expect salvaged is CommandResult { exit_code: 3, stdout: "\t\n", .. }
    expect salvaged.stderr.contains("gave up 1 lost page")
  })
}

test "a folder is a store only if its files show it, and otherwise is left alone" (
  occupants: [Occupant; 3],
) with scenarios {
  set_time_limit(120s)
  with_four_leaves(() => {
    write_file("site/notes", "not a store's")
    var taken = List<Text>(), file_count = 0, has_sound_part = false
    for at, name in ["pages", "log", "index"] {
      occupant = occupants[at]
      match occupant {
        :nothing => continue
        :subfolder => write_file("site/{name}/{name}", file(name))
        :empty_file => write_file("site/{name}", "")
        :text_file => write_file("site/{name}", "21:04 dome opened\n".repeat(500))
        :remnant => write_file("site/{name}", concat(["x".repeat(50), file(name)[50..]]))
        :sound_file => write_file("site/{name}", file(name))
      }

      taken.push(name)
      if occupant is not :subfolder { file_count += 1 }
      if occupant is :sound_file or (occupant is :remnant and name != "index") {
        has_sound_part = true
      }
    }

    no_store = "pagemend: there's no store there\n"
    if file_count >= 2 or has_sound_part {
      expect run_command("site init") == complaint(2, "there's already a store there")
      expect run_command("site get M31").stderr != no_store
      return
    }

    files = files_in("site")
    for command in every_command.filter(command => command != "init") {
      outcome = run_command("site {command}", input: "M42\tnebula")
      expect outcome.exit_code == 2 and outcome.stderr.ends_with(no_store)
      expect files_in("site") == files
    }

    made = run_command("site init")
    expect made.exit_code == if taken.is_empty() { 0 } else { 2 }
    expect taken.all(name => made.stderr.contains("'{name}'"))
    expect taken.is_empty() or files_in("site") == files
  })
}
