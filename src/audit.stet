// Checks a whole store, by reading every page that its last commit reaches.
import bitset { BitSet }
import io
import shlex
import ./blob { Blob }
import ./flaws { Findings, Flaw, FlawsFound }
import ./page { Damaged, header_pages, page_size }
import ./page_map { PageMap }
import ./reader { Reader, View }

pub data PageCounts { data_pages: Int = 0, index_pages: Int = 0 }

fn PageCounts.add(edit self, level: Int) {
  if level == 0 { @data_pages += 1 } else { @index_pages += 1 }
}

pub data Report {
  dossiers: Int,
  pages: PageCounts,       // the dossiers' pages
  bookkeeping_pages: Int,  // the headers, the catalog and the page map
  free_pages: Int,
}

pub fn count_pages(file: io.File, blobs: [Blob]) -> PageCounts {
  var counts = PageCounts {}
  for blob in blobs { blob.each_page(file, (_, level) => counts.add(level)) }
  counts
}

// Fails unless each page that's reached is intact and has one owner, all the others are free, and
// nothing lies past the end of a dossier.
pub fn check_store(path: Path) -> Report {
  reader = Reader.open(path)
  view = reader.view()
  entries = view.entries()
  var survey = Survey {}
  survey.add_dossiers(view, entries)
  dossier_pages = survey.pages
  for blob in view.bookkeeping() { survey.add(view.file, blob, "its catalog or page map") }
  survey.verify(view)

  (in_use, free_pages) = survey.count_used_and_free(view.file)
  Report {
    dossiers: entries.size,
    pages: dossier_pages,
    bookkeeping_pages: in_use - dossier_pages.data_pages - dossier_pages.index_pages,
    free_pages,
  }
}

// What a check has found in the blobs that it has read so far.
data Survey {
  reached: BitSet = BitSet.new(),
  pages: PageCounts = PageCounts {},
  shared_page: Int? = none,        // the first that has two owners
  with_stray_bytes: Text? = none,  // the first blob that has anything past its end
}

fn Survey.add(edit self, file: io.File, blob: Blob, name: Str) {
  blob.each_page(file, (link, level) => {
    _ = page.load(file, link)
    @pages.add(level)
    if not @reached.add(link.number) and @shared_page is none { @shared_page = link.number }
  })

  if @with_stray_bytes is none and blob.has_anything_past_end(file) { @with_stray_bytes = name }
}

// Fails with the names of all the dossiers that have flaws.
fn Survey.add_dossiers(edit self, view: View, entries: [(Text, Blob)]) {
  var findings = Findings {}
  for (item, dossier) in entries {
    // A page may fail on any read, so all of a dossier's are made here, where it can be named.
    met = flaws.met_by(() => @add(view.file, dossier, shlex.quote(item)))
    if met is some(flaw) { findings.dossiers[item] = flaw }
  }

  if findings.is_empty() { return }

  // Deleting those dossiers won't mend the store if the page map has a flaw too.
  read_every_page(view.file, view.page_map) catch e {
    fail FlawsFound { findings, later_failure: "{e}" }
  }

  fail FlawsFound { findings }
}

// This needs every blob of the store to have been added.
fn Survey.verify(self, view: View) {
  if @shared_page is some(number) { fail Damaged { problem: "page {number} has two owners" } }

  marked = PageMap.load(view.file, view.page_map).used_pages(view.file)
  if not marked.has_all(@reached) { fail Damaged { problem: "a page in use is marked as free" } }
  if not @reached.has_all(marked) { fail Damaged { problem: "an unused page isn't free" } }
  if @with_stray_bytes is some(name) {
    fail Damaged { problem: "there are stray bytes past the end of {name}" }
  }
}

fn Survey.count_used_and_free(self, file: io.File) -> (Int, Int) {
  in_use = header_pages + @reached.count()
  size = file.size()
  if size < in_use * page_size { fail Damaged { problem: "the file has been cut short" } }
  (in_use, size.ceil_div(page_size) - in_use)
}

// Returns the entries whose dossiers are sound, and adds the others to `flawed`.
pub fn sift(
  file: io.File,
  entries: [(Text, Blob)],
  edit flawed: Map<Text, Flaw>,
) -> List<(Text, Blob)> {
  claim if succeeds {
    every entry in entries { result.has(entry) or flawed.has(entry.0) }
  }

  var sound = List<(Text, Blob)>()
  for (item, dossier) in entries {
    if flawed.has(item) { continue }
    match flaws.met_by(() => read_every_page(file, dossier)) {
      none => sound.push((item, dossier))
      some(flaw) => flawed[item] = flaw
    }
  }

  sound
}

fn read_every_page(file: io.File, blob: Blob) {
  blob.each_page(file, (link, _) => _ = page.load(file, link))
}
