// These tests kill the real main, fail its disk, cut its power and run two copies of it at once.
import server/scenarios {
  CommandResult, becomes_true, check_all_or_nothing, check_concurrent, main_host, run_command,
  start_command, write_file,
}
import sim
import ./helpers/commands { damage_page, file_bytes }
import ./helpers/museum { museum_reads }
import ./main
import ./page { header_pages, page_size }

// The store has two dossiers that spill, and free pages that hold a deleted one.
fn with_free_pages(scene: fn()) {
  scenarios.run(main.main, autostart: false, () => {
    var script = ""
    for item in ["bowl", "vase", "urn"] {
      script.add("create {item}\nwrite {item} 0 --text {item.repeat(2200)}\n")
    }

    script.add("commit\ndelete bowl\ncommit\n")
    expect run_command("museum init").exit_code == 0
    expect run_command("museum session", input: script).exit_code == 0
    scene()
    expect run_command("museum check").exit_code == 0
  })
}

test "whatever fails, a session's commit happens completely or not at all" with scenarios {
  script = """
    shorten vase 5000
    write vase 13000 --text later
    delete urn
    create urn
    write urn 4090 --text 'across two pages'
    commit
    """
  with_free_pages(() => check_all_or_nothing("museum session", input: script, reads: museum_reads))
}

test "whatever fails, a single command happens completely or not at all" with scenarios {
  with_free_pages(() => check_all_or_nothing("museum shorten vase 10", reads: museum_reads))
}

test "whatever fails, a new store is whole or absent" with scenarios {
  scenarios.run(main.main, autostart: false, () => {
    check_all_or_nothing("museum init", reads: ["museum check"])
  })
}

test "a commit that follows a failed one survives a power cut" with scenarios {
  with_free_pages(() => {
    _ = simulate(() => run_command("museum write vase 0 --text {"x".repeat(40_000)}"))

    later = "y".repeat(50_000)
    expect run_command("museum write urn 0 --text {later}").exit_code == 0
    vase = run_command("museum read vase")
    main_host().power_loss()
    expect run_command("museum read urn").stdout == later
    expect run_command("museum read vase") == vase
  })
}

test "others wait for a session, and never see what it hadn't committed when it was killed"
    with scenarios {
  with_free_pages(() => {
    session = start_command("museum session")
    session.type_text("delete urn\ncommit\nwrite vase 0 --text gone\nread vase 0 4\n")
    expect becomes_true(1s, () => session.stdout() == "committed\ngone")

    reader = start_command("museum read vase 0 4")
    expect reader.wait_for_exit(1s) is none

    session.signal(:kill)
    expect reader.wait_for_exit(1s) == 0 and reader.stdout() == "vase"
    expect run_command("museum list").stdout == "8800 vase\n"
  })
}

test "a session can be fed by a command on the same store, even if it starts first" with scenarios {
  with_free_pages(() => {
    session = start_command("museum session")
    expect session.wait_for_exit(1s) is none

    feeder = start_command(each("museum list", "museum stat urn", "museum check"))
    expect feeder.wait_for_exit(1m) == 0

    session.type_text("delete urn\ncommit\n")
    expect becomes_true(1s, () => session.stdout() == "committed\n")
    session.signal(:kill)
  })
}

test "two commands at once act as if one ran after the other" with scenarios {
  first = each("museum write vase 8800 --text more", "museum read vase --hex")
  second = each("museum shorten vase 5", "museum delete urn", "museum read vase --hex")
  with_free_pages(() => check_concurrent(first, second, reads: museum_reads))
}

test "what a reader has seen of a killed commit is still so after a power cut" with scenarios {
  with_free_pages(() => {
    _ = simulate(only: [:crash], () => run_command("museum delete urn"))

    listed = run_command("museum list")
    main_host().power_loss()
    expect run_command("museum list") == listed
  })
}

// A header whose sync failed reads back only until the system drops it from memory.
test "the store survives a recovery during which the system forgets a failed write" with scenarios {
  with_free_pages(() => {
    // The last four changes that this command makes are the write and the sync of each header.
    main_host().edit_disk(disk => disk.failing_changes = [each(7..=10)])
    expect run_command("museum delete urn").exit_code == 1

    // This fills pages that the deletion freed, and never commits.
    script = "write vase 0 --text {"x".repeat(40_000)}\n"
    operation = each(1..=50)
    (_, forgotten) = sim.pause_at_file_operation(
      operation,
      1m,
      () => run_command("museum session", input: script),
      _ => main_host().edit_disk(disk => disk.drop_cache()),
    )

    if operation == 50 { expect forgotten is none }  // So no operation was left out.
    expect run_command("museum read vase 0 8") == CommandResult { stdout: "vasevase" }
  })
}

test "if the disk loses the write of any page, I get the last commit or I'm told of damage"
    with scenarios {
  change = each(
    "delete urn",
    "write vase 4090 --text corrected",
    "write vase 0 --text {"x".repeat(40_000)}",
  )
  with_free_pages(() => {
    var before = file_bytes("museum")
    expect run_command("museum {change}").exit_code == 0
    after = file_bytes("museum")
    told = museum_reads.map(command => run_command(command))
    before.grow_to(after.size, 0)

    for at in 0..after.size by page_size {
      lost = before[at..at + page_size]
      if lost == after[at..at + page_size] { continue }
      write_file("museum", concat([after[..at], lost, after[at + page_size..]]))

      // A writer comes between the two rounds, and mustn't settle on an earlier commit either.
      is_header = at < header_pages * page_size
      for _ in 0..2 {
        for n, command in museum_reads {
          found = run_command(command)
          is_reported = found.exit_code == 1 and found.stderr.contains("is damaged")
          expect found == told[n] or (is_reported and not is_header)
        }

        expect (run_command("museum check").exit_code == 0) == is_header
        _ = run_command("museum session")
      }
    }

    write_file("museum", after)
  })
}

test "whatever fails, a damaged dossier is deleted completely or not at all" with scenarios {
  with_free_pages(() => {
    (urn_index, vase_index) = (12, 9)
    is_vase_damaged = each(false, true)
    damage_page("museum", urn_index)
    if is_vase_damaged { damage_page("museum", vase_index) }
    expect run_command("museum stat urn").exit_code == 1
    expect run_command("museum stat vase").exit_code == Int(is_vase_damaged)

    shown: List<Text> = ["museum list", "museum read vase 0 4096", "museum read urn 0 4096"]
    check_all_or_nothing("museum delete urn", reads: shown)

    // That leaves the store as the fault left it, with the urn or without.
    _ = run_command("museum delete urn")
    expect run_command("museum list").stdout == "8800 vase\n"
    if is_vase_damaged { expect run_command("museum delete vase").exit_code == 0 }
  })
}
