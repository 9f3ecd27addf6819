// Checks a whole store, by reading every page that its last commit reaches.
import bitset { BitSet }
import io
import shlex
import ./blob { Blob }
import ./page { Damaged, header_pages, page_size }
import ./page_map { PageMap }
import ./store

pub data PageCounts { data_pages: Int = 0, index_pages: Int = 0 }

pub data Report {
  dossiers: Int,
  pages: PageCounts,       // the dossiers' pages
  bookkeeping_pages: Int,  // the headers, the catalog and the page map
  free_pages: Int,
}

// These items' dossiers have damaged pages, and so may the catalog or the page map.
pub data DamagedDossiers {
  items: List<Text>,
  is_catalog_damaged: Bool = false,
  page_map: Damaged? = none,
}

// One line for each dossier, and then one for each other part that's damaged.
pub fn DamagedDossiers.lines(self) -> List<Text> {
  var lines = @items.map(item => "the dossier for {shlex.quote(item)} is damaged")
  if @is_catalog_damaged {
    lines.push("part of the catalog is damaged, so dossiers may be missing")
  }

  if @page_map is some(damage) { lines.push("{damage}") }
  lines
}

pub fn count_pages(file: io.File, blobs: [Blob]) -> PageCounts {
  var counts = PageCounts {}
  for blob in blobs {
    blob.each_page(file, (_, level) => {
      if level == 0 { counts.data_pages += 1 } else { counts.index_pages += 1 }
    })
  }

  counts
}

// Fails unless each page that's reached is intact and has one owner, all the others are free, and
// nothing lies past the end of a dossier.
pub fn check_store(path: Path) -> Report {
  store.inspect(path, view => {
    entries = view.catalog.entries(view.file)
    dossiers = entries.map(entry => entry.1)
    bookkeeping = view.bookkeeping()
    reached = reach_once(view.file, dossiers + bookkeeping) catch Damaged(first) {
      hurt = entries.filter(entry => find_damage(view.file, entry.1) is not none)
      if hurt.is_empty() { fail first }
      fail DamagedDossiers {
        items: hurt.map(entry => entry.0),
        page_map: find_damage(view.file, view.page_map),
      }
    }

    marked = PageMap.load(view.file, view.page_map).used_pages(view.file)
    if not marked.has_all(reached) { fail Damaged { problem: "a page in use is marked as free" } }
    if not reached.has_all(marked) { fail Damaged { problem: "an unused page isn't free" } }

    for (item, dossier) in entries { check_end(view.file, dossier, shlex.quote(item)) }
    for blob in bookkeeping { check_end(view.file, blob, "its catalog or page map") }

    pages = count_pages(view.file, dossiers)
    in_use = header_pages + reached.count()
    size = view.file.size()
    if size < in_use * page_size { fail Damaged { problem: "the file has been cut short" } }

    Report {
      dossiers: dossiers.size,
      pages,
      bookkeeping_pages: in_use - pages.data_pages - pages.index_pages,
      free_pages: size.ceil_div(page_size) - in_use,
    }
  })
}

fn check_end(file: io.File, blob: Blob, name: Str) {
  if blob.has_anything_past_end(file) {
    fail Damaged { problem: "there are stray bytes past the end of {name}" }
  }
}

pub fn find_damage(file: io.File, blob: Blob) -> Damaged? {
  blob.each_page(file, (link, _) => _ = page.load(file, link)) catch Damaged(found) { return found }
  none
}

fn reach_once(file: io.File, blobs: [Blob]) -> BitSet {
  var reached = BitSet.new()
  for blob in blobs {
    blob.each_page(file, (link, _) => {
      _ = page.load(file, link)
      if not reached.add(link.number) {
        fail Damaged { problem: "page {link.number} has two owners" }
      }
    })
  }

  reached
}
