// These tests run the real main on a simulated machine.
import server/scenarios {
  CommandResult, becomes_true, check_all_or_nothing, check_concurrent, main_host, run_command,
  start_command, write_file,
}
import sim
import ./helpers/commands { damage_page, file_bytes, output, refused, shown, undo_damage }
import ./helpers/layout
import ./helpers/museum { make_urn_and_vase, with_museum }
import ./main
import ./page { page_size }

// The fake disk keeps a removed file under a key that starts with a NUL, which no name can.
fn file_names() -> List<Text> {
  var names = List<Text>()
  main_host().edit_disk(disk => names = disk.files.keys().sorted())
  names.filter(name => not name.starts_with("\0"))
}

const back_up = "museum backup --to monday"
const copied_both = "copied dossiers=2 data_pages=4 index_pages=2\n"
const reads: List<Text> = ["monday check", "monday read vase --hex", "monday read urn --hex"]

fn expect_copy_of(items: [Text]) {
  checked = output("monday check")
  expect checked.starts_with("ok dossiers={items.size} ") and checked.ends_with(" free_pages=0\n")
  for item in items { expect shown("monday", item) == shown("museum", item) }
}

expect [0o600, 0o400, 0o660, 0o604, 0o644, 0o444, 0o775].map(mode => mode_of_copy(mode))
  == [0o600, 0o600, 0o600, 0o600, 0o644, 0o644, 0o664]

test "a store is backed up without its secrets, and dossiers are restored from the copy"
    with scenarios {
  scenarios.run(main.main, autostart: false, () => {
    entry = """
      create urn
      write urn 0 --text Duke
      write urn 1000000000000 --text deed
      create vase
      write vase 0 --text 'Alba, secret buyer'
      create bowl
      write bowl 0 --text secret
      commit
      delete bowl
      shorten vase 4
      commit
      """
    expect output("s init") + output("s session", entry) == "committed\ncommitted\n"
    before = file_bytes("s")
    expect output("s backup --to monday.store") == "copied dossiers=2 data_pages=3 index_pages=4\n"
    expect file_bytes("s") == before
    for gone in ["secret", "bowl"] {
      expect before.contains(gone) and not file_bytes("monday.store").contains(gone)
    }

    expect run_command("s restore vase --from monday.store")
      == refused("there's already a dossier for vase")

    mending = """
      write vase 0 --text 'Medici, 1650'
      delete urn
      create bowl
      commit
      restore vase --from monday.store --replace
      list
      rollback
      list
      restore urn --from monday.store
      restore vase --from monday.store --replace
      extend vase 6
      commit
      stat urn
      read urn 999999999998 6 --hex
      read vase 0 6 --hex
      """
    expect output("s session", mending)
      == "committed\n0 bowl\n4 vase\n0 bowl\n12 vase\ncommitted\n"
        + "size=1000000000004 index_levels=4 data_pages=2 index_pages=4\n"
        + "000064656564\n416c62610000\n"

    expect run_command("s restore bowl --from monday.store --replace")
      == refused("can't restore from monday.store: there's no dossier for bowl")
    expect run_command("s backup --to monday.store") == refused(`"monday.store": it already exists`)

    script = "list\nread vase 0 6 --hex\nrestore vase --from monday.store --replace\n"
    outcome = run_command("monday.store session", input: script)
    expect outcome.exit_code == 1 and outcome.stderr.contains("itself")
    expect outcome.stdout == "1000000000004 urn\n4 vase\n416c6261\n"
  })
}

test "a backup is an ordinary store, even if it's empty" with scenarios {
  with_museum(() => {
    expect output("museum delete urn") + output("museum delete vase") == ""
    expect output("{back_up} {each("", "--skip-damaged")}")
      == "copied dossiers=0 data_pages=0 index_pages=0\n"
    expect_copy_of([])
    expect output("monday create bowl") + output("monday list") == "0 bowl\n"
  })
}

test "a backup that's refused makes no file and replaces none" with scenarios {
  with_museum(() => {
    write_file("safe/notes", "")
    names = file_names()
    before = file_bytes("museum")
    for place in ["museum", "safe", "safe/", "safe/notes", "absent/", "absent/x", "safe/notes/x"] {
      outcome = run_command("museum backup --to {place}")
      expect outcome.exit_code == 1 and outcome.stdout == ""
    }

    expect run_command("museum backup").exit_code == 2
    expect run_command("museum session", input: "backup --to monday\n")
      == refused("the session stopped at line 1\ndossiers: that command can't run in a session")
    expect file_names() == names
    expect file_bytes("museum") == before and file_bytes("safe/notes").is_empty()
  })
}

test "damaged dossiers are named, and either fail a backup or are left out whole" with scenarios {
  with_museum(() => {
    is_vase_damaged = each(false, true)
    damage_page("museum", each(layout.urn_pages))
    if is_vase_damaged { damage_page("museum", each(layout.vase_pages)) }

    names = file_names()
    checked = run_command("museum check")
    expect run_command(back_up) == checked and file_names() == names

    kept = 1 - Int(is_vase_damaged)
    stdout = "copied dossiers={kept} data_pages={2 * kept} index_pages={kept}\n"
    expect run_command("{back_up} --skip-damaged")
      == CommandResult { exit_code: 1, stdout, stderr: checked.stderr }
    expect_copy_of(if is_vase_damaged { [] } else { ["vase"] })
    expect not file_bytes("monday").contains("urn")
  })
}

test "a damaged catalog fails a plain backup, and a damaged directory fails any" with scenarios {
  with_museum(() => {
    number = each(layout.catalog_pages)
    damage_page("museum", number)
    names = file_names()
    flag = if number == layout.directory { each("", "--skip-damaged") } else { "" }
    for command in ["{back_up} {flag}", "museum list"] {
      expect run_command(command)
        == refused("the store is damaged: page {number} doesn't match its checksum")
    }

    expect file_names() == names
  })
}

test "a backup can skip a damaged part of the catalog, and says so" with scenarios {
  with_museum(() => {
    damage_page("museum", layout.urn_bucket)
    expect run_command("{back_up} --skip-damaged") == CommandResult {
      exit_code: 1,
      stdout: "copied dossiers=1 data_pages=2 index_pages=1\n",
      stderr: "dossiers: part of the catalog is damaged, so dossiers may be missing\n",
    }

    expect_copy_of(["vase"])
  })
}

type HarmlessDamage = page_map_damaged | page_map_cut_off | header_damaged

test "damage to the page map or one header copy doesn't matter to a backup" with scenarios {
  with_museum(() => {
    match each(HarmlessDamage.all) {
      :page_map_damaged => damage_page("museum", layout.page_map)
      :page_map_cut_off => write_file("museum", file_bytes("museum")[..layout.page_map * page_size])
      :header_damaged => damage_page("museum", each(layout.header_copies))
    }

    before = file_bytes("museum")
    expect output(back_up) == copied_both and file_bytes("museum") == before
    expect_copy_of(["urn", "vase"])
  })
}

test "pages that were left in use for a damaged index aren't in a backup" with scenarios {
  with_museum(() => {
    for number in [layout.urn_index, layout.vase_index] { damage_page("museum", number) }
    expect output("museum delete urn") == ""
    undo_damage("museum", layout.vase_index)
    expect run_command("museum check") == refused("the store is damaged: an unused page isn't free")

    expect output(back_up) == "copied dossiers=1 data_pages=2 index_pages=1\n"
    expect_copy_of(["vase"])
  })
}

test "a backup waits for a writer, and has nothing that it left uncommitted" with scenarios {
  with_museum(() => {
    session = start_command("museum session")
    session.type_text("delete urn\ncommit\nwrite vase 0 --text secret\nread vase 0 6\n")
    expect becomes_true(1s, () => session.stdout() == "committed\nsecret")

    waiting = start_command(back_up)
    expect waiting.wait_for_exit(1s) is none
    session.signal(:kill)
    expect waiting.wait_for_exit(1s) == 0
    expect_copy_of(["vase"])
    expect not file_bytes("monday").contains("secret")
  })
}

test "a backup and another command act as if one ran after the other" with scenarios {
  other = each("museum write urn 4090 --text corrected", "annex backup --to monday")
  with_museum(() => {
    make_urn_and_vase("annex", "Medici")
    check_concurrent(back_up, other, reads)
  })
}

test "whatever fails, a backup is whole or absent" with scenarios {
  with_museum(() => check_all_or_nothing(back_up, reads: reads))
}

test "a backup that fails leaves no partial file, unless the disk refuses to remove it"
    with scenarios {
  with_museum(() => {
    names = file_names()
    outcome = simulate(except: [:crash, :power_loss], () => run_command(back_up))
    if outcome.stdout == copied_both or file_names().has("monday") {
      expect file_names() == (names + ["monday"]).sorted()
      expect_copy_of(["urn", "vase"])
    } else if file_names() != names {
      expect outcome.stderr.contains("a partial file couldn't be removed")
    }
  })
}

test "whatever fails, a backup that leaves a copy says what that lacks" with scenarios {
  (number, line) = each(
    (layout.urn_first, "the dossier for urn is damaged"),
    (layout.urn_bucket, "dossiers may be missing"),
  )
  with_museum(() => {
    damage_page("museum", number)
    main_host().edit_disk(disk => disk.failing_changes = [each(0..=20)])
    outcome = run_command("{back_up} --skip-damaged")
    expect outcome.exit_code == 1
    if file_names().has("monday") { expect outcome.stderr.contains(line) }
  })
}

test "what a killed backup leaves doesn't stop the next, which removes it" with scenarios {
  with_museum(() => {
    names = file_names()
    _ = simulate(only: [:crash], () => run_command(back_up))
    if run_command("monday check").exit_code != 0 { expect output(back_up) == copied_both }
    expect file_names().size == names.size + 1
    expect_copy_of(["urn", "vase"])
  })
}

test "a backup that fills the disk leaves nothing" with scenarios {
  with_museum(() => {
    names = file_names()
    main_host().edit_disk(disk => disk.free_bytes = each(0..10) * page_size)
    expect run_command(back_up) == refused(`"monday": the disk is full`)
    expect file_names() == names
  })
}
