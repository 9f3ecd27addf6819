// These tests run the real main on a store whose file has lost its end.
import server/scenarios { run_command, write_file }
import ./helpers/commands { file_bytes, output, refused, shown }
import ./helpers/museum { make_urn_and_vase, with_museum }
import ./page { page_size }

// This many pages hold the vase, the catalog and the page map, but only some of the urn.
const pages_left = 35

// The museum's urn has lost pages, its vase is whole and its bowl has none. Monday is the museum as
// it first was.
fn with_museum_cut_short(scene: fn()) {
  with_museum(() => {
    make_urn_and_vase("monday", "Duke")

    // The bowl's pages leave room for the catalog and the page map below the urn's.
    for change in [
      "create bowl",
      "write bowl 0 --text {"x".repeat(40_000)}",
      "write urn 0 --text {"x".repeat(100_000)}",
      "shorten bowl 0",
      "extend bowl 1",
      "extend urn 100001",
    ] {
      expect output("museum {change}") == ""
    }

    write_file("museum", file_bytes("museum")[..pages_left * page_size])
    scene()
  })
}

const cut_short = "the store is damaged: the file has been cut short"

fn expect_nothing_changed() {
  expect run_command("museum check") == refused("the dossier for urn is damaged")
  expect output("museum list") == "1 bowl\n100001 urn\n8196 vase\n"
  expect shown("museum", "vase") == shown("monday", "vase")
}

test "a dossier whose pages are cut off the file is deleted, but nothing else is changed first"
    with scenarios {
  with_museum_cut_short(() => {
    expect run_command(each("museum create clock", "museum write vase 0 --text Earl"))
      == refused(cut_short)
    expect_nothing_changed()

    expect output("museum session", "delete urn\nrollback\n") == ""
    expect output("museum session", "delete urn\ncreate urn\nwrite urn 0 --text Earl\ncommit\n")
      == "committed\n"
    expect output("museum check").starts_with("ok dossiers=3 ")
    expect output("museum read urn") == "Earl"
    expect shown("museum", "vase") == shown("monday", "vase")
  })
}

test "in a file that's cut short, only the dossier that lost its pages can be replaced"
    with scenarios {
  with_museum_cut_short(() => {
    expect run_command("museum restore vase --from monday --replace") == refused(cut_short)
    expect_nothing_changed()

    make_urn_and_vase("friday", "Este")
    expect output("museum restore urn --from friday --replace") == ""
    expect output("museum check").starts_with("ok dossiers=3 ")
    expect shown("museum", "urn") == shown("friday", "urn")
    expect shown("museum", "vase") == shown("monday", "vase")
  })
}

test "in a file that's cut short, a rename has to replace the dossier that lost its pages"
    with scenarios {
  with_museum_cut_short(() => {
    for arguments in [
      "vase clock",
      "vase clock --replace",
      "vase bowl --replace",
      "urn vase --replace",
    ] {
      expect run_command("museum rename {arguments}") == refused(cut_short)
    }

    expect_nothing_changed()
    expect output("museum rename vase urn --replace") == ""
    expect shown("museum", "urn") == shown("monday", "vase")
    expect output("museum check").starts_with("ok dossiers=2 ")
  })
}

test "in a file that's cut short, only a command that may delete is refused for anything else"
    with scenarios {
  with_museum_cut_short(() => {
    for (line, message) in [
      ("read vase", cut_short),
      ("list", cut_short),
      ("check", cut_short),
      ("create vase", cut_short),
      ("rename clock vase", cut_short),
      ("restore urn --from absent", cut_short),
      ("delete clock", "there's no dossier for clock"),
      ("rename clock vase --replace", "there's no dossier for clock"),
      ("restore vase --from museum --replace", "--from is the store itself"),
      (
        "restore bowl --from monday --replace",
        "can't restore from monday: there's no dossier for bowl",
      ),
    ] {
      expect run_command("museum session", input: "{line}\n")
        == refused("the session stopped at line 1\ndossiers: {message}")
    }

    // A deletion goes ahead even if it mends nothing.
    expect output("museum delete bowl") + output("museum list") == "100001 urn\n8196 vase\n"
  })
}
