// These tests run the real main on a disk that gives an I/O error for some pages.
import system { Disk }
import server/scenarios { CommandResult, read_file_bytes, run_command, write_file }
import ./helpers/commands { damage_page, file_bytes, output, refused, shown }
import ./helpers/failing_disk { FailingDisk, make_unreadable, on_failing_disk }
import ./helpers/layout
import ./helpers/museum { make_urn_and_vase }
import ./main
import ./page { header_pages, page_size }

fn with_failing_disk(scene: fn()) {
  scenarios.run(on_failing_disk, autostart: false, () => {
    make_urn_and_vase("museum", "Duke")
    scene()
  })
}

test "a dossier with a bad sector is named, and either fails a backup or is left out"
    with scenarios {
  with_failing_disk(() => {
    make_unreadable("museum", each(layout.urn_pages))
    named = refused("the dossier for urn can't be read")
    expect run_command("museum check") == named
    expect run_command("museum backup --to monday") == named and read_file_bytes("monday") is none

    expect run_command("museum backup --to monday --skip-damaged")
      == CommandResult { ..named, stdout: "copied dossiers=1 data_pages=2 index_pages=1\n" }
    expect output("monday list") + shown("monday", "vase")
      == "8196 vase\n" + shown("museum", "vase")
  })
}

test "whichever read of a dossier's page is the one that fails, that dossier is named"
    with scenarios {
  (item, other, pages) = each(("urn", "vase", layout.urn_pages), ("vase", "urn", layout.vase_pages))
  weak_page = each(pages)
  good_reads = each(0..4)
  command = each("check", "backup --to monday", "backup --to monday --skip-damaged")
  scenarios.run(
    main.main,
    autostart: false,
    other_programs: _ => {
      with Disk = FailingDisk { weak_page, good_reads } { main.main() }
    },
    () => {
      make_urn_and_vase("museum", "Duke")
      outcome = run_command("museum {command}", program: "weak")
      if outcome.exit_code == 0 {
        // It had no need to read the page so often.
        expect good_reads > 0 and outcome.stderr == "" and outcome.stdout.contains("dossiers=2 ")
      } else if command.ends_with("--skip-damaged") {
        stdout = "copied dossiers=1 data_pages=2 index_pages=1\n"
        expect outcome
          == CommandResult { ..refused("the dossier for {item} can't be read"), stdout }
        expect output("monday check").ends_with(" free_pages=0\n")
        expect shown("monday", other) == shown("museum", other)
        expect not file_bytes("monday").contains(item)
      } else {
        expect outcome == refused("the dossier for {item} can't be read")
        expect read_file_bytes("monday") is none
      }
    },
  )
}

const io_error = `"museum": the system reported an error`

test "damaged and unreadable dossiers get a line each, and then the page map does" with scenarios {
  with_failing_disk(() => {
    damage_page("museum", layout.urn_overflow)
    make_unreadable("museum", layout.vase_first)
    damage_page("museum", layout.vase_overflow)
    named = "the dossier for urn is damaged\ndossiers: the dossier for vase can't be read"
    expect run_command("museum check") == refused(named)

    make_unreadable("museum", layout.page_map)
    expect run_command("museum check") == refused("{named}\ndossiers: {io_error}")
  })
}

test "only a backup counts an unreadable catalog page as a damaged one" with scenarios {
  with_failing_disk(() => {
    number = each(layout.catalog_pages)
    make_unreadable("museum", number)
    expect run_command(each("museum check", "museum list")) == refused(io_error)
    expect run_command("museum backup --to monday")
      == refused("the store is damaged: page {number} can't be read")
  })
}

test "an unreadable header fails a check or a backup, and an unreadable page map just a check"
    with scenarios {
  with_failing_disk(() => {
    number = each(layout.header_copies + [layout.page_map])
    make_unreadable("museum", number)
    expect run_command("museum check") == refused(io_error)

    outcome = run_command("museum backup --to monday --skip-damaged")
    expect if number == layout.page_map {
      outcome.exit_code == 0
    } else {
      outcome == refused(io_error)
    }
  })
}

test "a read that's refused for another reason isn't taken for a bad sector" with scenarios {
  scenarios.run(
    () => with Disk = FailingDisk { reason: :denied } { main.main() },
    autostart: false,
    () => {
      make_urn_and_vase("museum", "Duke")
      make_unreadable("museum", each(layout.urn_pages + layout.vase_pages + layout.catalog_pages))
      expect run_command("museum {each("check", "backup --to monday --skip-damaged")}")
        == refused(`"museum": access is denied`)
    },
  )
}

test "a deletion that needs an unreadable page fails, since the page may read again"
    with scenarios {
  with_failing_disk(() => {
    // Once the urn's own index is damaged, it needs the vase's index and bucket.
    number = each(layout.urn_index, layout.vase_index, layout.vase_bucket)
    if number != layout.urn_index { damage_page("museum", layout.urn_index) }
    before = file_bytes("museum")
    make_unreadable("museum", number)
    expect run_command(each("museum delete urn", "museum rename vase urn --replace"))
      == refused(io_error)

    headers = header_pages * page_size
    write_file("museum", concat([file_bytes("museum")[..headers], before[headers..]]))
    expect output("museum list") == "8195 urn\n8196 vase\n"
  })
}
