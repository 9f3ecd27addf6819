// These tests run the real main on a disk that gives an I/O error for some pages.
import server/scenarios { CommandResult, read_file_bytes, run_command }
import ./stores { make_store, make_unreadable, on_failing_disk, output, refused, shown }

fn with_museum(scene: fn()) {
  scenarios.run(on_failing_disk, autostart: false, () => {
    make_store("museum", "Duke")
    scene()
  })
}

test "a dossier with a bad sector is named, and either fails a backup or is left out"
    with scenarios {
  with_museum(() => {
    make_unreadable("museum", each(2..=4))
    named = refused("the dossier for urn can't be read")
    expect run_command("museum check") == named
    expect run_command("museum backup --to monday") == named and read_file_bytes("monday") is none

    expect run_command("museum backup --to monday --skip-damaged")
      == CommandResult { ..named, stdout: "copied dossiers=1 data_pages=2 index_pages=1\n" }
    expect output("monday list") + shown("monday", "vase")
      == "8196 vase\n" + shown("museum", "vase")
  })
}
