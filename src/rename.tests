// These tests run the real main, and rename dossiers.
import server/scenarios { check_all_or_nothing, check_concurrent, run_command }
import ./helpers/commands { damage_page, output, refused, shown, undo_damage }
import ./helpers/layout
import ./helpers/museum { museum_reads, with_museum }
import ./main

const reads = museum_reads + ["museum read bowl --hex"]

test "a dossier gets its accession number, and a draft takes a record's place" with scenarios {
  scenarios.run(main.main, autostart: false, () => {
    entry = """
      create TR-17
      write TR-17 0 --text Duke
      write TR-17 1000000000000 --text deed
      create vase
      write vase 0 --text 'Alba, 1802'
      commit
      stat TR-17
      """
    pages = "size=1000000000004 index_levels=4 data_pages=2 index_pages=4\n"
    expect output("s init") + output("s session", entry) == "committed\n{pages}"
    expect output("s rename TR-17 2027.1") == ""
    expect run_command("s rename 2027.1 vase") == refused("there's already a dossier for vase")
    expect run_command("s rename TR-17 vase --replace") == refused("there's no dossier for TR-17")

    trial = """
      list
      stat 2027.1
      rename 2027.1 vase --replace
      list
      rollback
      list
      read 2027.1 1000000000000
      read vase
      """
    both = "1000000000004 2027.1\n10 vase\n"
    expect output("s session", trial) == "{both}{pages}1000000000004 vase\n{both}deedAlba, 1802"

    correction = """
      create draft
      write draft 0 --text Este
      rename draft vase --replace
      extend vase 6
      rename 2027.1 'Sèvres urn' --replace
      create TR-17
      commit
      list
      read vase 0 6 --hex
      """
    expect output("s session", correction)
      == "committed\n1000000000004 Sèvres urn\n0 TR-17\n6 vase\n457374650000\n"
    expect output("s backup --to monday.store") == "copied dossiers=3 data_pages=3 index_pages=4\n"
  })
}

test "a renamed dossier reads back as it did, and no other changes" with scenarios {
  with_museum(() => {
    (urn, vase) = (shown("museum", "urn"), shown("museum", "vase"))
    new = each("bowl", "bowl54")  // The second shares the vase's bucket of the catalog.
    expect output("museum rename vase {new} {each("", "--replace")}") == ""
    expect output("museum list") == "8196 {new}\n8195 urn\n"
    expect shown("museum", new) == vase and shown("museum", "urn") == urn
    expect output("museum check").starts_with("ok dossiers=2 data_pages=4 index_pages=2 ")
  })
}

test "a rename that's refused says why, and changes nothing" with scenarios {
  with_museum(() => {
    before = reads.map(command => run_command(command))
    for (arguments, message) in [
      ("bowl clock", "there's no dossier for bowl"),
      ("bowl vase", "there's no dossier for bowl"),
      ("bowl vase --replace", "there's no dossier for bowl"),
      ("bowl bowl --replace", "there's no dossier for bowl"),
      ("urn vase", "there's already a dossier for vase"),
      ("urn urn", "there's already a dossier for urn"),
      ("urn urn --replace", "the dossier for urn can't replace itself"),
    ] {
      expect run_command("museum rename {arguments}") == refused(message)
      expect run_command("museum session", input: "rename {arguments}\ncommit\n")
        == refused("the session stopped at line 1\ndossiers: {message}")
    }

    for arguments in ["urn", "urn ''", "urn 'a\u{1b}b'", "urn bowl clock"] {
      expect run_command("museum rename {arguments}").exit_code == 2
      expect run_command("museum session", input: "rename {arguments}\ncommit\n").exit_code == 1
    }

    expect reads.map(command => run_command(command)) == before
  })
}

test "a rename that a session doesn't commit is discarded" with scenarios {
  with_museum(() => {
    expect run_command("museum session", input: "rename urn bowl\n")
      == refused("the changes after the last commit were discarded")
    expect output("museum list") == "8195 urn\n8196 vase\n"
  })
}

test "an earlier backup keeps the old name" with scenarios {
  with_museum(() => {
    _ = output("museum backup --to monday")
    expect output("museum rename urn bowl") + output("monday list") == "8195 urn\n8196 vase\n"
    expect output("museum restore urn --from monday") == ""
    expect shown("museum", "urn") == shown("museum", "bowl")
    expect output("museum check").starts_with("ok dossiers=3 ")
  })
}

test "a rename neither needs nor moves the dossier's pages, so a damaged one stays damaged"
    with scenarios {
  with_museum(() => {
    urn = shown("museum", "urn")
    for number in layout.urn_pages { damage_page("museum", number) }
    expect output("museum rename urn bowl") == ""
    expect run_command("museum check") == refused("the dossier for bowl is damaged")

    for number in layout.urn_pages { undo_damage("museum", number) }
    expect shown("museum", "bowl") == urn
  })
}

test "a dossier that's replaced gives up its pages, even if it's damaged" with scenarios {
  with_museum(() => {
    urn = shown("museum", "urn")
    if each(false, true) { damage_page("museum", each(layout.vase_pages)) }
    expect output("museum rename urn vase --replace") + output("museum list") == "8195 vase\n"
    expect shown("museum", "vase") == urn
    expect output("museum check").starts_with("ok dossiers=1 data_pages=2 index_pages=1 ")
  })
}

test "a dossier with a damaged index keeps its pages when it replaces another such" with scenarios {
  with_museum(() => {
    urn = shown("museum", "urn")
    for number in [layout.urn_index, layout.vase_index] { damage_page("museum", number) }
    expect output("museum rename urn vase --replace") == ""

    // The bowl takes every page that's free.
    expect output("museum create bowl") == ""
    expect output("museum write bowl 0 --text {"x".repeat(100_000)}") == ""
    undo_damage("museum", layout.urn_index)
    expect shown("museum", "vase") == urn
  })
}

test "damage to either name's part of the catalog fails a rename, and spares the other dossier"
    with scenarios {
  (number, other) = each((layout.urn_bucket, "vase"), (layout.vase_bucket, "urn"))
  with_museum(() => {
    kept = shown("museum", other)
    damage_page("museum", number)
    expect run_command("museum rename urn vase --replace")
      == refused("the store is damaged: page {number} doesn't match its checksum")
    expect shown("museum", other) == kept
  })
}

test "whatever fails, a rename happens completely or not at all" with scenarios {
  with_museum(() => {
    check_all_or_nothing("museum rename urn {each("bowl", "vase --replace")}", reads: reads)
    expect output("museum check").starts_with("ok ")
  })
}

test "a rename and another command act as if one ran after the other" with scenarios {
  other = each("rename vase bowl", "rename urn vase --replace", "write urn 4090 --text corrected")
  with_museum(() => check_concurrent("museum rename urn bowl", "museum {other}", reads))
}
