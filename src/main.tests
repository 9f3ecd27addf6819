// These tests run the real main on a simulated machine.
import server/scenarios { CommandResult, run_command, write_file }
import ./helpers/commands { damage_page, file_bytes, make_store, output, refused }
import ./helpers/layout
import ./helpers/museum { with_museum }
import ./page { header_pages, page_size }

const scan = "scan".repeat(1100)

fn with_vase(scene: fn()) {
  files = [("scans/deed", scan.bytes), ("empty", "".bytes)]
  scenarios.run(main, autostart: false, files: files, () => {
    for arguments in ["init", "create vase", "write vase 0 --text 'Duke of Alba'"] {
      expect output("museum {arguments}") == ""
    }

    scene()
  })
}

test "a dossier is written, shortened, extended and deleted" with scenarios {
  with_vase(() => {
    for change in ["shorten vase 4", "extend vase 6", "write vase 7 --hex ff"] {
      expect output("museum {change}") == ""
    }

    expect output("museum read vase --hex") == "44756b65000000ff\n"
    expect output("museum create 'Sèvres urn'") + output("museum list") == "0 Sèvres urn\n8 vase\n"
    expect output("museum delete vase") + output("museum list") == "0 Sèvres urn\n"
    expect output("museum check").starts_with("ok dossiers=1 data_pages=0 index_pages=0 ")
  })
}

test "a read stops at the end of the dossier" with scenarios {
  with_vase(() => {
    expect output("museum read vase") == "Duke of Alba"
    expect output("museum read vase 5 2") == "of"
    expect output("museum read vase 8") == "Alba"
    expect output("museum read vase 8 9223372036854775807") == "Alba"
    expect output("museum read vase 9223372036854775807 9223372036854775807") == ""
  })
}

test "a write far past the end takes no data pages for the hole" with scenarios {
  with_vase(() => {
    expect output("museum write vase 9223372036854775806 --text !") == ""
    expect output("museum stat vase")
      == "size=9223372036854775807 index_levels=7 data_pages=2 index_pages=7\n"
    expect output("museum read vase 9223372036854775804 --hex") == "000021\n"
  })
}

test "a deed across two pages is zeroed, cut, extended and backed up" with scenarios {
  urn = "'Sèvres urn'"
  scenarios.run(main, autostart: false, files: [("scans/deed", "Duke of Alba, 1802".bytes)], () => {
    entry = """
      # A deed across two pages, whose start is then zeroed.
      create {urn}
      write {urn} 4090 --file deed
      stat {urn}

      write {urn} 4090 --hex 000000000000
      stat {urn}
      commit
      read {urn} 4096 99
      read {urn} 5000
      """
    expect output("s init") + output("s --files scans session", entry)
      == "size=4108 index_levels=1 data_pages=2 index_pages=1\n"
        + "size=4108 index_levels=1 data_pages=1 index_pages=1\ncommitted\nf Alba, 1802"

    uncommitted = "shorten {urn} 4097\nextend {urn} 4099\nread {urn} 4095 --hex\n"
    expect run_command("s session", input: uncommitted) == CommandResult {
      ..refused("the changes after the last commit were discarded"),
      stdout: "00660000\n",
    }

    longest = """
      create vase
      write vase 9223372036854775806 --text x
      stat vase
      commit
      list
      write vase 9223372036854775807 --text x
      commit
      """
    too_long = "a dossier can't be longer than 9223372036854775807 bytes"
    expect run_command("s session", input: longest) == CommandResult {
      ..refused("the session stopped at line 6\ndossiers: {too_long}"),
      stdout: "size=9223372036854775807 index_levels=7 data_pages=1 index_pages=7\n"
        + "committed\n4108 Sèvres urn\n9223372036854775807 vase\n",
    }

    expect run_command("s --files scans write vase 0 --file ../s")
      == refused("--file takes a relative path inside the --files folder")
    two_sources = run_command("s write vase 0 --text a --hex 00")
    expect two_sources.exit_code == 2 and two_sources.stderr.contains("just one")

    counts = "dossiers=2 data_pages=2 index_pages=8"
    expect output("s backup --to scans/monday.store") == "copied {counts}\n"
    expect output("scans/monday.store check") == "ok {counts} bookkeeping_pages=6 free_pages=0\n"
  })
}

test "a file is written from the current folder or the one that's named" with scenarios {
  with_vase(() => {
    source = each("--file ./scans/deed", "--files scans --file deed")
    expect output("museum write vase 4 {source}") == ""
    expect output("museum write vase 99999 --file empty") == ""
    expect output("museum read vase") == "Duke" + scan
  })
}

test "a command that's refused says why, and changes nothing" with scenarios {
  with_vase(() => {
    for (arguments, message) in [
      ("create vase", "there's already a dossier for vase"),
      ("read 'an urn'", "there's no dossier for 'an urn'"),
      ("write urn 0 --file empty", "there's no dossier for urn"),
      ("shorten vase 13", "that wouldn't shorten vase, whose size is 12"),
      ("extend vase 11", "that wouldn't extend vase, whose size is 12"),
      ("write vase 0 --hex f", "--hex takes pairs of hex digits"),
      ("write vase 0 --file museum", "--file is the store itself"),
      ("write vase 0 --file ../x", "--file takes a relative path inside the --files folder"),
      (
        "write vase 9223372036854775807 --text x",
        "a dossier can't be longer than 9223372036854775807 bytes",
      ),
    ] {
      expect run_command("museum {arguments}") == refused(message)
    }

    expect run_command("museum init").exit_code == 1
    expect run_command("absent create vase") == refused(`"absent": no such file or folder`)
    expect run_command("scans/deed create vase")
      == refused("the store is damaged: it has no header, or isn't a store")
    expect run_command("scans/deed check")
      == refused("the store is damaged: it has no header, or isn't a store")
    expect output("museum list") + output("museum read vase") == "12 vase\nDuke of Alba"
  })
}

test "a wrong command line exits with 2" with scenarios {
  with_vase(() => {
    for arguments in [
      "",
      "create ''",
      "shorten vase -1",
      "extend vase 9223372036854775808",
      "write vase 0",
      "write vase 0 --text a --hex 00",
    ] {
      expect run_command("museum {arguments}").exit_code == 2
    }
  })
}

test "a write of two files is refused, and doesn't drop the first" with scenarios {
  with_vase(() => {
    expect run_command("museum write vase 0 --file scans/deed --file empty").exit_code == 2
  })
}

test "a write takes exactly one source, on the command line and in a session" with scenarios {
  sources = [("", ""), ("--text Duke", "Duke"), ("--hex 21", "!"), ("--file scans/deed", scan[..])]
  (first, first_bytes) = sources[each(1..sources.size)]
  second = sources[each(0..sources.size)].0
  line = "write urn 0 {first} {second}"
  with_vase(() => {
    expect output("museum create urn") == ""
    outcome = if each(true, false) {
      run_command("museum {line}")
    } else {
      run_command("museum session", input: "{line}\ncommit\n")
    }

    is_accepted = outcome.exit_code == 0
    expect is_accepted == second.is_empty()
    expect output("museum read urn") == if is_accepted { first_bytes } else { "" }
  })
}

test "the help lists a write's sources, and doesn't offer to repeat them" with scenarios {
  with_vase(() => {
    help = output("museum write --help")
    expect help.contains("--file") and not help.contains("repeat")
  })
}

test "a session commits several changes together, and can roll others back" with scenarios {
  script = """
    # The vase's first owner moves to a dossier of its own.
    create urn
    write urn 0 --text Duke

    write vase 0 --text Lady
    commit
    delete urn
    list
    rollback
    read urn --hex
    """
  with_vase(() => {
    expect output("museum session", script) == "committed\n12 vase\n44756b65\n"
    expect output("museum list") + output("museum read vase") == "4 urn\n12 vase\nLady of Alba"
  })
}

test "a session reads its own changes" with scenarios {
  scenarios.run(main, autostart: false, () => {
    make_store("s", "create urn\nwrite urn 0 --text Duke\ncreate vase\nwrite vase 0 --text Alba")
    changes = """
      read urn
      write urn 0 --text Este
      read urn
      rollback
      read urn
      write urn 0 --text Medici
      commit
      read urn
      read vase
      delete vase
      commit
      list
      read vase
      """
    expect run_command("s session", input: changes) == CommandResult {
      ..refused("the session stopped at line 13\ndossiers: there's no dossier for vase"),
      stdout: "DukeEsteDukecommitted\nMediciAlbacommitted\n6 urn\n",
    }
  })
}

test "a session won't write its own store into a dossier" with scenarios {
  with_vase(() => {
    script = "read vase 8\nwrite vase 0 --file ./museum\ncommit\n"
    expect run_command("museum session", input: script) == CommandResult {
      ..refused("the session stopped at line 2\ndossiers: --file is the store itself"),
      stdout: "Alba",
    }
  })
}

test "a session that ends with changes pending discards them, and says so" with scenarios {
  with_vase(() => {
    expect run_command("museum session", input: "delete vase\n")
      == refused("the changes after the last commit were discarded")
    expect output("museum read vase") == "Duke of Alba"
  })
}

test "a line that fails ends the session before the next commit" with scenarios {
  bad_line = each("delete bowl", "frobnicate", "create 'open", "check", "commit now", "--help")
  with_vase(() => {
    outcome =
      run_command("museum session", input: "create urn\ncommit\ndelete vase\n{bad_line}\ncommit\n")
    expect outcome.exit_code == 1 and outcome.stdout == "committed\n"
    expect outcome.stderr.starts_with("dossiers: the session stopped at line 4\n")
    expect output("museum list") == "0 urn\n12 vase\n"
  })
}

test "text that isn't UTF-8 is written byte for byte" with scenarios {
  with_vase(() => {
    script = concat(["write vase 0 --text -", [0xe9], "\nread vase 0 2 --hex\ncommit\n"])
    expect run_command("museum session", input: script)
      == CommandResult { stdout: "2de9\ncommitted\n" }
  })
}

test "an escape that would be stored as some other byte is refused" with scenarios {
  with_vase(() => {
    script = `write vase 0 --text $'\U0010FE80'` + "\ncommit\n"
    expect run_command("museum session", input: script).exit_code == 1
    expect output("museum read vase") == "Duke of Alba"
  })
}

test "a deletion stays done when the disk loses the write of the first page" with scenarios {
  scenarios.run(main, autostart: false, () => {
    for change in ["init", "create urn", "write urn 0 --text secret"] {
      expect output("museum {change}") == ""
    }

    earlier = file_bytes("museum")
    expect output("museum delete urn") == ""
    write_file("museum", concat([earlier[..page_size], file_bytes("museum")[page_size..]]))

    expect run_command("museum read urn") == refused("there's no dossier for urn")
    expect output("museum check").starts_with("ok dossiers=0 ")
    expect output("museum create vase") + output("museum list") == "0 vase\n"
  })
}

test "a dossier is deleted and entered again, even if its index is damaged" with scenarios {
  scenarios.run(main, autostart: false, () => {
    // This gives the urn the pages that it has in the usual museum.
    urn = "create urn\nwrite urn 0 --text Duke\nwrite urn 8192 --text deed"
    make_store("museum", "{urn}\ncreate vase\nwrite vase 0 --text Alba")
    expect output("museum stat urn") == "size=8196 index_levels=1 data_pages=2 index_pages=1\n"
    expect output("museum session", "delete urn\nlist\nrollback\nread urn 8192\n") == "4 vase\ndeed"
    if each(false, true) {
      damage_page("museum", layout.urn_index)
      expect run_command("museum check") == refused("the dossier for urn is damaged")
    }

    expect output("museum session", "delete urn\nlist\nrollback\nread urn 0 4\n") == "4 vase\nDuke"
    expect output("museum delete urn") == ""
    expect run_command("museum read urn") == refused("there's no dossier for urn")
    expect output("museum check").starts_with("ok dossiers=1 data_pages=1 index_pages=0 ")

    script = """
      create urn
      extend urn 8196
      commit
      read urn 0 4 --hex
      read urn 8192 --hex
      stat urn
      read vase
      """
    expect output("museum session", script)
      == "committed\n00000000\n00000000\nsize=8196 index_levels=1 data_pages=0 index_pages=0\nAlba"
  })
}

test "two dossiers with damaged indexes are deleted in turn" with scenarios {
  with_museum(() => {
    for number in [layout.urn_index, layout.vase_index] { damage_page("museum", number) }
    expect run_command("museum check")
      == refused("the dossier for urn is damaged\ndossiers: the dossier for vase is damaged")

    expect output("museum delete urn") == ""
    expect run_command("museum check") == refused("the dossier for vase is damaged")

    expect output("museum create bowl") == ""
    expect output("museum write bowl 0 --text {"x".repeat(100_000)}") == ""
    expect output("museum read vase 0 4") == "Duke"
    expect run_command("museum read vase")
      == refused("the store is damaged: page {layout.vase_index} doesn't match its checksum")

    expect output("museum delete vase") == ""
    expect output("museum check").starts_with("ok dossiers=1 data_pages=25 index_pages=1 ")
  })
}

test "whichever of their pages are damaged, check names just those dossiers" with scenarios {
  with_museum(() => {
    var stderr = ""
    for (item, pages) in [("urn", layout.urn_pages), ("vase", layout.vase_pages)] {
      damaged = pages.filter(_ => each(false, true))
      for number in damaged { damage_page("museum", number) }
      if not damaged.is_empty() { stderr.add("dossiers: the dossier for {item} is damaged\n") }
    }

    if stderr.is_empty() {
      expect output("museum check").starts_with("ok dossiers=2 ")
    } else {
      expect run_command("museum check") == CommandResult { exit_code: 1, stderr }
    }
  })
}

test "check quotes a damaged dossier's name, and gives all of a long one" with scenarios {
  name = each("'Sèvres urn'", `'a '\\' "b"'`, "x".repeat(2000))
  scenarios.run(main, autostart: false, () => {
    make_store("museum", "create {name}\nwrite {name} 0 --text Duke")
    damage_page("museum", header_pages)  // The dossier's page is the first after those.
    expect run_command("museum check") == refused("the dossier for {name} is damaged")
  })
}

test "check reports a damaged catalog or page map, which no deletion mends" with scenarios {
  with_museum(() => {
    number = each(layout.catalog_pages + [layout.page_map])
    damage_page("museum", number)
    problem = "the store is damaged: page {number} doesn't match its checksum"
    expect run_command("museum check") == refused(problem)

    // Without the catalog, there are no names to give.
    damage_page("museum", layout.urn_index)
    named = if number == layout.page_map {
      "the dossier for urn is damaged\ndossiers: "
    } else {
      ""
    }

    expect run_command("museum check") == refused(named + problem)

    _ = run_command("museum delete urn")
    expect run_command("museum check") == refused(named + problem)
  })
}
