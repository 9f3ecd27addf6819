// The store of two dossiers that most tests of the real main start from.
import server/scenarios
import ../main
import ./commands { make_store }

// The urn has pages 2 to 4 and the vase 5 to 7, with each one's index last. Pages 8 and 9 are their
// buckets of the catalog, 10 is its directory, and 11 is the page map.
pub fn make_urn_and_vase(name: Str, owner: Str) {
  var lines = ""
  for item in ["urn", "vase"] {
    lines.add("create {item}\nwrite {item} 0 --text {owner}\nwrite {item} 8192 --text {item}\n")
  }

  make_store(name, lines)
}

pub fn with_museum(scene: fn()) {
  scenarios.run(main.main, autostart: false, () => {
    make_urn_and_vase("museum", "Duke")
    scene()
  })
}

// Between them, these print all that the museum holds.
pub const museum_reads: List<Text> = [
  "museum list",
  "museum read vase --hex",
  "museum read urn --hex",
]
