// Checks a whole store, by reading every page that its last commit reaches.
import bitset { BitSet }
import io
import shlex
import ./blob { Blob }
import ./flaws { Findings, Flaw, FlawsFound }
import ./page { Damaged, header_pages, page_size }
import ./page_map { PageMap }
import ./reader { Reader }

pub data PageCounts { data_pages: Int = 0, index_pages: Int = 0 }

fn PageCounts.add(edit self, level: Int) {
  if level == 0 { @data_pages += 1 } else { @index_pages += 1 }
}

pub data Report {
  dossiers: Int,
  pages: PageCounts,       // the dossiers' pages
  bookkeeping_pages: Int,  // the headers, the catalog and the page map
  free_pages: Int,
}

pub fn count_pages(file: io.File, blobs: [Blob]) -> PageCounts {
  var counts = PageCounts {}
  for blob in blobs { blob.each_page(file, (_, level) => counts.add(level)) }
  counts
}

// Fails unless each page that's reached is intact and has one owner, all the others are free, and
// nothing lies past the end of a dossier.
pub fn check_store(path: Path) -> Report {
  reader = Reader.open(path)
  view = reader.view()
  entries = view.entries()
  var survey = Survey {}, hurt = Map<Text, Flaw>()
  for (item, dossier) in entries {
    // A page may fail on any read, so all of a dossier's are made here, where it can be named.
    flaw = flaws.met_by(() => survey.add(view.file, dossier, shlex.quote(item)))
    if flaw is some(found) { hurt[item] = found }
  }

  if not hurt.is_empty() {
    var found = FlawsFound { findings: Findings { dossiers: hurt } }
    read_every_page(view.file, view.page_map) catch e { found.later_failure = "{e}" }
    fail found
  }

  pages = survey.pages
  for blob in view.bookkeeping() { survey.add(view.file, blob, "its catalog or page map") }
  if survey.shared_page is some(number) { fail Damaged { problem: "page {number} has two owners" } }

  reached = survey.reached
  marked = PageMap.load(view.file, view.page_map).used_pages(view.file)
  if not marked.has_all(reached) { fail Damaged { problem: "a page in use is marked as free" } }
  if not reached.has_all(marked) { fail Damaged { problem: "an unused page isn't free" } }
  if survey.with_stray_bytes is some(name) {
    fail Damaged { problem: "there are stray bytes past the end of {name}" }
  }

  in_use = header_pages + reached.count()
  size = view.file.size()
  if size < in_use * page_size { fail Damaged { problem: "the file has been cut short" } }

  Report {
    dossiers: entries.size,
    pages,
    bookkeeping_pages: in_use - pages.data_pages - pages.index_pages,
    free_pages: size.ceil_div(page_size) - in_use,
  }
}

// What a check has found in the blobs that it has read so far.
data Survey {
  reached: BitSet = BitSet.new(),
  pages: PageCounts = PageCounts {},
  shared_page: Int? = none,        // the first that has two owners
  with_stray_bytes: Text? = none,  // the first blob that has anything past its end
}

fn Survey.add(edit self, file: io.File, blob: Blob, name: Str) {
  blob.each_page(file, (link, level) => {
    _ = page.load(file, link)
    @pages.add(level)
    if not @reached.add(link.number) and @shared_page is none { @shared_page = link.number }
  })

  if @with_stray_bytes is none and blob.has_anything_past_end(file) { @with_stray_bytes = name }
}

pub fn find_flaw(file: io.File, blob: Blob) -> Flaw? {
  flaws.met_by(() => read_every_page(file, blob))
}

fn read_every_page(file: io.File, blob: Blob) {
  blob.each_page(file, (link, _) => _ = page.load(file, link))
}
