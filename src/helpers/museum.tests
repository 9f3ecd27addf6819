// The store of two dossiers that most tests of the real main start from.
import server/scenarios { main_host }
import ../main
import ../page { page_size }
import ../reader { Reader }
import ./commands { make_store }
import ./layout

// layout.tests names this store's pages.
pub fn make_urn_and_vase(name: Str, owner: Str) {
  var lines = ""
  for item in ["urn", "vase"] {
    lines.add("create {item}\nwrite {item} 0 --text {owner}\nwrite {item} 8192 --text {item}\n")
  }

  make_store(name, lines)
}

pub fn with_museum(scene: fn()) {
  scenarios.run(main.main, autostart: false, () => {
    make_urn_and_vase("museum", "Duke")
    scene()
  })
}

// Between them, these print all that the museum holds.
pub const museum_reads: List<Text> = [
  "museum list",
  "museum read vase --hex",
  "museum read urn --hex",
]

test "the museum's pages are where the layout says" with scenarios {
  with_museum(() => main_host().run_function(() => {
    var reader = Reader.open("museum")
    view = reader.view()
    expect view.file.size() == layout.page_count * page_size
    expect view.bookkeeping().filter_map(blob => Int(try blob.first_page?.number))
      == layout.catalog_pages + [layout.page_map]

    for (item, pages) in [("urn", layout.urn_pages), ("vase", layout.vase_pages)] {
      dossier = reader.dossier(item)
      expect dossier.page_numbers(reader.file).list() == pages
      expect dossier.first_page?.number == pages[0] and dossier.overflow_root?.number == pages[2]
    }
  }))
}
