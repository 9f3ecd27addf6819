// These tests run the real main, and restore dossiers from one store to another.
import file_details
import server/scenarios {
  CommandResult, becomes_true, check_all_or_nothing, check_concurrent, main_host, run_command,
  start_command, write_file,
}
import ./helpers/commands { damage_page, file_bytes, make_store, output, refused, shown }
import ./helpers/layout
import ./helpers/museum { make_urn_and_vase, museum_reads }
import ./main
import ./page { page_size }

fn with_two_stores(scene: fn()) {
  scenarios.run(main.main, autostart: false, () => {
    make_urn_and_vase("monday", "Duke")
    make_urn_and_vase("museum", "Medici")
    scene()
  })
}

test "a restore gives an item the backup's dossier, and changes nothing else" with scenarios {
  with_two_stores(() => {
    backup = file_bytes("monday")
    vase = shown("museum", "vase")
    is_deleted = each(true, false)
    if is_deleted { expect output("museum delete urn") == "" }

    flag = if is_deleted { each("", "--replace") } else { "--replace" }
    expect output("museum restore urn --from monday {flag}") == ""
    expect shown("museum", "urn") == shown("monday", "urn")
    expect shown("museum", "vase") == vase and file_bytes("monday") == backup
    expect output("museum check").starts_with("ok dossiers=2 data_pages=4 index_pages=2 ")
  })
}

test "a restore in a session is committed or rolled back, like a write" with scenarios {
  script = """
    restore urn --from tuesday --replace
    read urn 0 6 --hex
    rollback
    restore vase --from tuesday --replace
    write vase 4 --text !
    commit
    """
  with_two_stores(() => {
    write_file("safe/tuesday", file_bytes("monday"))
    expect output("museum --files safe session", script) == "44756b650000\ncommitted\n"
    expect output("museum read urn 0 6") + output("museum read vase 0 6") == "MediciDuke!\0"
    expect output("museum check").starts_with("ok ")
  })
}

test "a restore that's refused says why, and changes nothing" with scenarios {
  with_two_stores(() => {
    write_file("notes", "Duke of Alba")
    expect output("museum create bowl") == ""
    before = museum_reads.map(command => output(command))
    for (arguments, message) in [
      ("urn --from monday", "there's already a dossier for urn"),
      ("urn --replace --from ./museum", "--from is the store itself"),
      ("urn --replace --from ../x", "--from takes a relative path inside the --files folder"),
      ("bowl --replace --from monday", "can't restore from monday: there's no dossier for bowl"),
      ("urn --replace --from x", `can't restore from x: "./x": no such file or folder`),
      (
        "urn --replace --from notes",
        "can't restore from notes: the store is damaged: it has no header, or isn't a store",
      ),
    ] {
      expect run_command("museum restore {arguments}") == refused(message)
    }

    expect museum_reads.map(command => output(command)) == before
  })
}

test "damage to the backup fails a restore just if it needs that page, and the backup is named"
    with scenarios {
  with_two_stores(() => {
    restored = shown("monday", "urn")
    kept = shown("museum", "urn")
    number = each(0..layout.page_count)
    damage_page("monday", number)

    line = "restore urn --from monday --replace"
    if (layout.urn_pages + [layout.urn_bucket, layout.directory]).has(number) {
      problem = "the store is damaged: page {number} doesn't match its checksum"
      expect run_command("museum {line}") == refused("can't restore from monday: {problem}")
      expect run_command("museum session", input: "{line}\ncommit\n").exit_code == 1
      expect shown("museum", "urn") == kept
      expect file_bytes("museum").size == layout.page_count * page_size
    } else {
      expect output("museum {line}") + shown("museum", "urn") == restored
    }

    expect output("museum check").starts_with("ok dossiers=2 ")
  })
}

test "damage to the store's own catalog isn't blamed on the backup" with scenarios {
  with_two_stores(() => {
    damage_page("museum", layout.urn_bucket)
    expect run_command("museum restore urn --from monday --replace")
      == refused("the store is damaged: page {layout.urn_bucket} doesn't match its checksum")
  })
}

test "damaged dossiers are replaced in turn" with scenarios {
  with_two_stores(() => {
    for number in [each(layout.urn_pages), each(layout.vase_pages)] {
      damage_page("museum", number)
    }

    expect output("museum restore urn --from monday --replace") == ""
    expect run_command("museum check") == refused("the dossier for vase is damaged")

    expect output("museum restore vase --from monday --replace") == ""
    expect output("museum check").starts_with("ok dossiers=2 ")
    for item in ["urn", "vase"] { expect shown("museum", item) == shown("monday", item) }
  })
}

test "a restore never waits for the backup's writer, and holds the backup only while it runs"
    with scenarios {
  with_two_stores(() => {
    session = start_command("monday session")
    session.type_text("restore vase --from museum --replace\nread vase 0 6\n")
    expect becomes_true(1s, () => session.stdout() == "Medici")

    expect run_command("museum restore urn --from monday --replace")
      == refused("can't restore from monday: it's busy, as a writer has it open")
    expect output("museum read urn 0 6") == "Medici"
    session.signal(:kill)
  })
}

test "a session restores from two backups in turn" with scenarios {
  scenarios.run(main.main, autostart: false, () => {
    make_store("s", "create urn\nwrite urn 0 --text Duke\ncreate vase\nwrite vase 0 --text Alba")
    expect output("s backup --to monday.store --skip-damaged")
      == "copied dossiers=2 data_pages=2 index_pages=0\n"

    expect output("s write urn 0 --text Medici") + output("s delete vase") == ""
    expect output("s backup --to friday.store") == "copied dossiers=1 data_pages=1 index_pages=0\n"
    restores = """
      restore urn --from monday.store --replace
      read urn
      restore urn --from friday.store --replace
      read urn
      restore vase --from monday.store
      commit
      list
      restore vase --from friday.store --replace
      """
    problem = "can't restore from friday.store: there's no dossier for vase"
    expect run_command("s session", input: restores) == CommandResult {
      ..refused("the session stopped at line 8\ndossiers: {problem}"),
      stdout: "DukeMedicicommitted\n6 urn\n4 vase\n",
    }

    expect output("s read vase") == "Alba"
  })
}

type Alteration =
  | written
  | deleted
  | replaced
  | copied_over
  | copied_over_in_same_tick
  | catalog_damaged

fn alter_monday(alteration: Alteration) {
  match alteration {
    :written => expect output("monday write urn 0 --text Este") == ""
    :deleted => expect output("monday delete urn") == ""
    :replaced => main_host().run_function(() => io.rename("friday", "monday"))
    :copied_over | :copied_over_in_same_tick => main_host().run_function(() => {
      file = io.open_to_write("monday")
      modified = file.stat().modified
      file.write_at(0, io.read("friday"))
      if alteration is :copied_over_in_same_tick {
        file_details.set_metadata(file, modified: modified)
      }
    })
    :catalog_damaged => main_host().run_function(() => {
      io.open_to_write("monday").write_at(layout.urn_bucket * page_size, "damage")
    })
  }
}

test "each restore in a session takes the backup as it is by then" with scenarios {
  alteration = each(Alteration.all)
  lines = "restore urn --from monday --replace\nread urn 0 4\n"
  with_two_stores(() => {
    make_urn_and_vase("friday", "Este")
    session = start_command("museum session")
    session.type_text(lines + each("", "commit\n", "rollback\n"))
    expect becomes_true(1s, () => session.stdout().starts_with("Duke"))

    alter_monday(alteration)
    session.type_text("{lines}commit\n")
    session.close_input()
    if alteration is :deleted | :catalog_damaged {
      expect session.wait_for_exit(1m) == 1
      expect session.stderr()
        .ends_with(run_command("museum restore urn --from monday --replace").stderr)
    } else {
      expect session.wait_for_exit(1m) == 0 and session.stdout().ends_with("Estecommitted\n")
    }
  })
}

test "whatever fails, a restore happens completely or not at all" with scenarios {
  with_two_stores(() => {
    check_all_or_nothing("museum restore urn --from monday --replace", reads: museum_reads)
    expect output("museum check").starts_with("ok dossiers=2 ")
  })
}

test "a restore and a change to either store act as if one ran after the other" with scenarios {
  other = "{each("monday", "museum")} write urn 4090 --text corrected"
  with_two_stores(() => {
    restoring = "museum restore urn --from monday --replace"
    check_concurrent(restoring, other, museum_reads, busy: ["busy"])
  })
}
