// These tests run the real main, and rename or replace its store meanwhile.
import file_details
import io
import sim
import server/scenarios {
  HostProcess, becomes_true, main_host, read_file_bytes, run_command, start_command, write_file,
}
import ./helpers/commands { output, refused, shown }
import ./helpers/museum { make_urn_and_vase, with_museum }

fn with_museum_and_new(scene: fn()) {
  with_museum(() => {
    make_urn_and_vase("new", "Este")
    scene()
  })
}

// Returns a session once it has the store, and has run these lines.
fn open_session(lines: Str = "") -> HostProcess {
  session = start_command("museum session")
  session.type_text("{lines}\nread vase 0 4\n")
  expect becomes_true(1s, () => session.stdout().ends_with("Duke"))
  session
}

fn finish(session: HostProcess, lines: Str) -> Int? {
  session.type_text(lines)
  session.close_input()
  session.wait_for_exit(1m)
}

type Swap = renamed | replaced | replaced_and_kept | replaced_by_link | removed

fn swap_store(swap: Swap) {
  main_host().run_function(() => match swap {
    :renamed => io.rename("museum", "old")
    :replaced => io.rename("new", "museum")
    :replaced_and_kept => {
      file_details.make_hard_link("museum", "old")
      io.rename("new", "museum")
    }
    :replaced_by_link => {
      io.rename("museum", "old")
      file_details.make_symlink("new", "museum")
    }
    :removed => io.remove("museum")
  })
}

const moved = "dossiers: the store was moved or replaced, so nothing was committed\n"

test "no commit is reported once a backup has taken the store's place" with scenarios {
  with_museum_and_new(() => {
    session = open_session("write urn 0 --text Alba")
    waiting = start_command("museum write vase 0 --text Alba")
    expect waiting.wait_for_exit(1s) is none

    swap_store(:replaced_and_kept)
    expect finish(session, "commit\n") == 1 and session.stdout() == "Duke"
    expect session.stderr() == "dossiers: the session stopped at line 3\n{moved}"
    expect waiting.wait_for_exit(1m) == 1 and waiting.stderr() == moved
    for item in ["urn", "vase"] {
      expect output("old read {item} 0 4") + output("museum read {item} 0 4") == "DukeEste"
    }
  })
}

// What a store holds, or none if there's no such file.
fn summary(name: Str) -> Text? {
  if read_file_bytes(name) is none { return none }
  output("{name} list") + shown(name, "urn")
}

test "however the store loses its name, no kind of change is committed or reported" with scenarios {
  swap = each(Swap.all)
  change = each(
    "create bowl",
    "write urn 0 --text Alba",
    "shorten urn 1",
    "extend urn 9000",
    "delete urn",
    "rename urn bowl",
    "restore urn --from monday --replace",
  )
  with_museum_and_new(() => {
    make_urn_and_vase("monday", "Medici")
    untouched = [summary("museum"), summary("new"), none]
    session = open_session(each(change, ""))
    waiting = start_command("museum {change}")
    expect waiting.wait_for_exit(1s) is none

    swap_store(swap)
    expect finish(session, "commit\n") == 1 and session.stdout() == "Duke"
    expect waiting.wait_for_exit(1m) == 1
    for writer in [session, waiting] {
      expect writer.stderr().ends_with(moved) and not writer.stderr().contains("interrupted")
    }

    for name in ["museum", "new", "old"] { expect untouched.has(summary(name)) }
  })
}

test "a commit goes ahead if the name leads to the same file again" with scenarios {
  with_museum_and_new(() => {
    session = open_session("write urn 0 --text Alba")
    swap_store(:renamed)
    main_host().run_function(() => match each(0..3) {
      0 => io.rename("old", "museum")
      1 => file_details.make_hard_link("old", "museum")
      else => file_details.make_symlink("old", "museum")
    })

    expect finish(session, "commit\n") == 0 and session.stdout() == "Dukecommitted\n"
    expect output("museum read urn 0 4") == "Alba"
  })
}

test "a store that's renamed during a session isn't written into one of its dossiers"
    with scenarios {
  with_museum_and_new(() => {
    session = open_session("create bowl\nwrite bowl 0 --text secret\ncommit\ndelete bowl\ncommit")
    swap_store(:renamed)
    expect finish(session, "write urn 0 --file old\nread urn\n") == 1
    expect not session.stdout_bytes().contains("secret")
    expect session.stderr().ends_with("line 7\ndossiers: --file is the store itself\n")
  })
}

test "the open store is refused as a source under each name that leads to it" with scenarios {
  (line, option) =
    each(("write urn 0", "--file"), ("restore urn {each("", "--replace")}", "--from"))
  with_museum_and_new(() => {
    session = open_session()
    swap_store(each(:renamed, :replaced_and_kept, :replaced_by_link))
    main_host().run_function(() => {
      file_details.make_hard_link("old", "hard")
      file_details.make_symlink("old", "soft")
    })

    expect finish(session, "{line} {option} {each("old", "hard", "soft")}\n") == 1
    expect session.stderr().ends_with("dossiers: {option} is the store itself\n")
  })
}

test "whenever the store takes a source's name, none of its own bytes reach a dossier"
    with scenarios {
  operation = each(1..=40)
  with_museum_and_new(() => {
    write_file("scan", "Alba")
    (outcome, linked) = sim.pause_at_file_operation(
      operation,
      1m,
      () => run_command("museum write urn 0 --file scan"),
      _ => main_host().run_function(() => {
        io.remove("scan")
        file_details.make_hard_link("museum", "scan")
      }),
    )

    if operation == 40 { expect linked is none }  // So no operation was left out.
    if outcome.exit_code == 0 {
      expect output("museum read urn 0 4") == "Alba"
    } else {
      expect outcome == refused("--file is the store itself")
      expect output("museum read urn 0 4") == "Duke"
    }
  })
}
