// Spoils random pages of a store, and compares what the real main backs up with what it can read.
import random
import server/scenarios { CommandResult, read_file_bytes, run_command }
import ./helpers/commands { damage_page, file_bytes, make_store, output }
import ./helpers/failing_disk { make_unreadable, on_failing_disk }
import ./page { header_pages, page_size }

// These are in the order of `list`. The bowl shares the vase's bucket of the catalog, and the long
// name gives its bucket an index.
const items: List<Text> = ["bowl54", "clock", "urn", "vase", "x".repeat(5000)]

const catalog_line = "dossiers: part of the catalog is damaged, so dossiers may be missing\n"

// Returns how many pages the store has.
fn enter_all_items() -> Int {
  var script = ""
  for n, item in items {
    script.add("create {item}\nwrite {item} 0 --text Duke{n}\nwrite {item} 4096 --text deed{n}\n")
  }

  make_store("museum", script)
  file_bytes("museum").size / page_size
}

fn expect_backup_of_what_can_be_read() {
  var sound = List<Text>(), named = "", is_any_lost = false
  for item in items {
    // A read of no bytes needs only the catalog.
    if run_command("museum read {item} 0 0").exit_code != 0 {
      is_any_lost = true
      continue
    }

    problem = run_command("museum read {item}").stderr
    if problem.is_empty() {
      sound.push(item)
    } else {
      flaw = if problem.contains("is damaged") { "is damaged" } else { "can't be read" }
      named.add("dossiers: the dossier for {item} {flaw}\n")
    }
  }

  is_whole = sound == items
  expect run_command("museum backup --to plain").exit_code == Int(not is_whole)
  expect (read_file_bytes("plain") is not none) == is_whole

  // No item has this name's bucket, so looking for it only opens the store.
  does_open = run_command("museum read absent").stderr.contains("there's no dossier")
  outcome = run_command("museum backup --to monday --skip-damaged")
  if not does_open {
    expect outcome.exit_code == 1 and outcome.stdout == "" and read_file_bytes("monday") is none
    return
  }

  counts = "dossiers={sound.size} data_pages={2 * sound.size} index_pages={sound.size}"
  expect outcome == CommandResult {
    exit_code: Int(not is_whole),
    stdout: "copied {counts}\n",
    stderr: named + if is_any_lost { catalog_line } else { "" },
  }

  checked = output("monday check")
  expect checked.starts_with("ok {counts} ") and checked.ends_with(" free_pages=0\n")
  for n, item in items {
    if sound.has(item) {
      expect output("monday read {item}") == output("museum read {item}")
    } else {
      for gone in ["Duke{n}", "deed{n}", item] { expect not file_bytes("monday").contains(gone) }
    }
  }
}

test "whichever pages are damaged or unreadable, a backup has all the rest, and says so"
    with scenarios {
  var rng = random.new(each(0..60))
  scenarios.run(on_failing_disk, autostart: false, () => {
    percent = [4, 10, 30][rng.below(3)]
    for number in header_pages..enter_all_items() {
      if rng.below(100) >= percent { continue }
      if rng.below(2) == 0 {
        damage_page("museum", number)
      } else {
        make_unreadable("museum", number)
      }
    }

    expect_backup_of_what_can_be_read()
  })
}
