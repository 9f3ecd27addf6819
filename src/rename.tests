// These tests run the real main, and rename dossiers.
import server/scenarios { run_command }
import ./main
import ./stores { make_store, output, refused, shown }

fn with_museum(scene: fn()) {
  scenarios.run(main.main, autostart: false, () => {
    make_store("museum", "Duke")
    scene()
  })
}

const reads: List<Text> = [
  "museum list",
  "museum read urn --hex",
  "museum read vase --hex",
  "museum read bowl --hex",
]

test "a dossier gets its accession number, and a draft takes a record's place" with scenarios {
  scenarios.run(main.main, autostart: false, () => {
    entry = """
      create TR-17
      write TR-17 0 --text Duke
      write TR-17 1000000000000 --text deed
      create vase
      write vase 0 --text 'Alba, 1802'
      commit
      stat TR-17
      """
    pages = "size=1000000000004 index_levels=4 data_pages=2 index_pages=4\n"
    expect output("s init") + output("s session", entry) == "committed\n{pages}"
    expect output("s rename TR-17 2027.1") == ""
    expect run_command("s rename 2027.1 vase") == refused("there's already a dossier for vase")
    expect run_command("s rename TR-17 vase --replace") == refused("there's no dossier for TR-17")

    trial = """
      list
      stat 2027.1
      rename 2027.1 vase --replace
      list
      rollback
      list
      read 2027.1 1000000000000
      read vase
      """
    both = "1000000000004 2027.1\n10 vase\n"
    expect output("s session", trial) == "{both}{pages}1000000000004 vase\n{both}deedAlba, 1802"

    correction = """
      create draft
      write draft 0 --text Este
      rename draft vase --replace
      extend vase 6
      rename 2027.1 'Sèvres urn' --replace
      create TR-17
      commit
      list
      read vase 0 6 --hex
      """
    expect output("s session", correction)
      == "committed\n1000000000004 Sèvres urn\n0 TR-17\n6 vase\n457374650000\n"
    expect output("s backup --to monday.store") == "copied dossiers=3 data_pages=3 index_pages=4\n"
  })
}

test "a renamed dossier reads back as it did, and no other changes" with scenarios {
  with_museum(() => {
    (urn, vase) = (shown("museum", "urn"), shown("museum", "vase"))
    new = each("bowl", "bowl54")  // The second shares the vase's bucket of the catalog.
    expect output("museum rename vase {new} {each("", "--replace")}") == ""
    expect output("museum list") == "8196 {new}\n8195 urn\n"
    expect shown("museum", new) == vase and shown("museum", "urn") == urn
    expect output("museum check").starts_with("ok dossiers=2 data_pages=4 index_pages=2 ")
  })
}

test "a rename that's refused says why, and changes nothing" with scenarios {
  with_museum(() => {
    before = reads.map(command => run_command(command))
    for (arguments, message) in [
      ("bowl clock", "there's no dossier for bowl"),
      ("bowl vase", "there's no dossier for bowl"),
      ("bowl vase --replace", "there's no dossier for bowl"),
      ("bowl bowl --replace", "there's no dossier for bowl"),
      ("urn vase", "there's already a dossier for vase"),
      ("urn urn", "there's already a dossier for urn"),
      ("urn urn --replace", "the dossier for urn can't replace itself"),
    ] {
      expect run_command("museum rename {arguments}") == refused(message)
      expect run_command("museum session", input: "rename {arguments}\ncommit\n")
        == refused("the session stopped at line 1\ndossiers: {message}")
    }

    for arguments in ["urn", "urn ''", "urn 'a\u{1b}b'", "urn bowl clock"] {
      expect run_command("museum rename {arguments}").exit_code == 2
      expect run_command("museum session", input: "rename {arguments}\ncommit\n").exit_code == 1
    }

    expect reads.map(command => run_command(command)) == before
  })
}

test "a rename that a session doesn't commit is discarded" with scenarios {
  with_museum(() => {
    expect run_command("museum session", input: "rename urn bowl\n")
      == refused("the changes after the last commit were discarded")
    expect output("museum list") == "8195 urn\n8196 vase\n"
  })
}

test "an earlier backup keeps the old name" with scenarios {
  with_museum(() => {
    _ = output("museum backup --to monday")
    expect output("museum rename urn bowl") + output("monday list") == "8195 urn\n8196 vase\n"
    expect output("museum restore urn --from monday") == ""
    expect shown("museum", "urn") == shown("museum", "bowl")
    expect output("museum check").starts_with("ok dossiers=3 ")
  })
}
