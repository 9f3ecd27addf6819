// These tests run the real main, and rename or replace its store meanwhile.
import file_details
import io
import server/scenarios { HostProcess, becomes_true, main_host, start_command }
import ./main
import ./stores { make_store, output }

fn with_museum(scene: fn()) {
  scenarios.run(main.main, autostart: false, () => {
    make_store("museum", "Duke")
    make_store("new", "Este")
    scene()
  })
}

// Returns a session once it has the store, and has run these lines.
fn open_session(lines: Str = "") -> HostProcess {
  session = start_command("museum session")
  session.type_text("{lines}\nread vase 0 4\n")
  expect becomes_true(1s, () => session.stdout().ends_with("Duke"))
  session
}

fn finish(session: HostProcess, lines: Str) -> Int? {
  session.type_text(lines)
  session.close_input()
  session.wait_for_exit(1m)
}

const moved = "dossiers: the store was moved or replaced, so nothing was committed\n"

test "no commit is reported once a backup has taken the store's place" with scenarios {
  with_museum(() => {
    session = open_session("write urn 0 --text Alba")
    waiting = start_command("museum write vase 0 --text Alba")
    expect waiting.wait_for_exit(1s) is none

    main_host().run_function(() => {
      file_details.make_hard_link("museum", "old")
      io.rename("new", "museum")
    })

    expect finish(session, "commit\n") == 1 and session.stdout() == "Duke"
    expect session.stderr() == "dossiers: the session stopped at line 3\n{moved}"
    expect waiting.wait_for_exit(1m) == 1 and waiting.stderr() == moved
    for item in ["urn", "vase"] {
      expect output("old read {item} 0 4") + output("museum read {item} 0 4") == "DukeEste"
    }
  })
}
