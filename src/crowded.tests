// Counts the real main's file operations, with few names in a bucket of the catalog and with many.
// slow/crowded.py times the built program.
import sim
import xxh
import server/scenarios
import ./helpers/commands { make_store, output }
import ./main

// Names that share one bucket, as those of a large store do.
fn neighbors(prefix: Str, count: Int) -> List<Text> {
  var names = List<Text>(), n = 0
  while names.size < count {
    n += 1
    if u8.wrap(xxh.xxh64("{prefix}{n}")) == 0 { names.push("{prefix}{n}") }
  }

  names
}

// Enters these items, and if it's to be crowded, others whose names fill several pages.
fn enter_items(name: Str, items: [Text], is_crowded: Bool) {
  others: List<Text> = if is_crowded { neighbors("x".repeat(1000), 20) } else { [] }
  lines = (items + others).map(item => "create {item}\nwrite {item} 0 --text Duke\n").join("")
  make_store(name, lines)
}

fn operations_of(arguments: Str, input: Str = "") -> Int {
  before = sim.file_operations()
  _ = output(arguments, input)
  sim.file_operations() - before
}

test "after its first line, a session does no more for each dossier in a crowded store"
    with scenarios {
  line = each(
    "read ITEM",
    "stat ITEM",
    "write ITEM 0 --text Alba",
    "shorten ITEM 1",
    "extend ITEM 9",
    "delete ITEM",
    "rename ITEM moved\nrename moved ITEM",
    "restore ITEM --from STORE.monday --replace",
    "restore ITEM --from STORE.monday --replace\nrestore ITEM --from STORE.friday --replace",
  )
  items = neighbors("2027.", 5)
  scenarios.run(main.main, autostart: false, () => {
    costs = [false, true].map(is_crowded => {
      store = "{is_crowded}"
      for suffix in ["", ".monday", ".friday"] { enter_items(store + suffix, items, is_crowded) }

      lines = items.map(item => line.replace("ITEM", item).replace("STORE", store) + "\n")
      operations_of("{store} session", lines.join("") + "rollback\n")
        - operations_of("{store} session", lines[0] + "rollback\n")
    })

    expect costs[1] == costs[0]
  })
}

test "a backup does no more for each dossier in a crowded store" with scenarios {
  items = neighbors("2027.", 5)
  scenarios.run(main.main, autostart: false, () => {
    costs = [false, true].map(is_crowded => {
      enter_items("{is_crowded}.all", items, is_crowded)
      enter_items("{is_crowded}.one", items[..1], is_crowded)
      operations_of("{is_crowded}.all backup --to {is_crowded}.all.copy")
        - operations_of("{is_crowded}.one backup --to {is_crowded}.one.copy")
    })

    expect costs[1] == costs[0]
  })
}
