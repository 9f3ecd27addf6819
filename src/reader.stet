// Reads a store. A command that changes nothing opens a Reader, and one that has a writer reads
// through its Store. Either has `dossier`, to find one by name, and `view`, to go through them all.
import bitset { BitSet }
import io
import ./blob { Blob }
import ./catalog { Catalog, Item }
import ./last_commit { LastCommit }
import ./page_contents { Pages }

// Reads the last commit, and never writes to the file. Writers wait until it's dropped.
pub type Reader { pub readonly file: io.File, catalog: Catalog, page_map: Blob }

// Waits for its turn.
pub fn Reader.open(path: Path) -> Reader {
  LastCommit { file, catalog: saved, page_map } = LastCommit.open(path, forever)
  catalog = Catalog.load(file, saved)
  Reader { file, catalog, page_map }
}

pub fn Reader.dossier(edit self, item: Item) -> Blob { @catalog.dossier(@file, item) }

pub fn Reader.view(self) -> View { View { file: @file, catalog: @catalog, page_map: @page_map } }

// A whole store, borrowed from a Reader, or from a writer along with its changes.
pub data View { file: read io.File, catalog: read Catalog, page_map: Blob }

// Every item's name and dossier, in order of name.
pub fn View.entries(self) -> List<(Text, Blob)> { @catalog.entries(@file) }

// The blobs that the catalog and the page map are saved in.
pub fn View.bookkeeping(self) -> List<Blob> { @catalog.own_blobs() + [@page_map] }

// Every page that a dossier, the catalog or the page map reaches. It reads no dossier's data pages.
pub fn View.reached_pages(self) -> BitSet {
  claim every pages: Pages {
    if succeeds and pages.agree() {
      last Catalog.entries returned entries and every n: Int {
        result.has(n) == reaches(entries.map(entry => entry.1) + @bookkeeping(), pages, n)
      }
    }
  }

  blobs = @entries().map(entry => entry.1) + @bookkeeping()
  var reached = BitSet.new()
  for done, blob in blobs {
    invariant every pages: Pages {
      if pages.agree() {
        every n: Int { reached.has(n) == reaches(blobs[..done], pages, n) }
      }
    }

    blob.add_pages_to(@file, edit reached)
  }

  reached
}

spec fn reaches(blobs: [Blob], pages: Pages, number: Int) -> Bool {
  any blob in blobs { blob.links_to(pages, number) > 0 }
}
