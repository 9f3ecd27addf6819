// Saves which pages a commit uses, as a bit for each, so that a writer needn't walk every dossier
// to find the free ones. The bits leave out the map's own pages, which saving it would change.
import bitset { BitSet }
import io
import ./blob { Blob }
import ./page { Damaged, page_size }
import ./pager { Pager }

pub type PageMap { pub readonly blob: Blob, saved_bits: List<u8> }

pub fn PageMap.load(file: io.File, blob: Blob) -> PageMap {
  if blob.size % page_size != 0 { fail Damaged { problem: "its page map can't be read" } }
  PageMap { blob, saved_bits: blob.read_all(file) }
}

// This includes the map's own pages.
pub fn PageMap.used_pages(self, file: io.File) -> BitSet {
  var pages = BitSet.of_words(@saved_bits.load_le64s(word => word))
  @blob.each_page(file, (link, _) => _ = pages.add(link.number))
  pages
}

// Records the pages that the pager uses, so this has to be a commit's last change.
pub fn PageMap.save(edit self, edit pager: Pager) {
  var pages = copy pager.space.used
  @blob.each_page(pager.file, (link, _) => _ = pages.remove(link.number))
  bits = to_whole_pages(pages)

  if bits.size < @blob.size { @blob.shorten(edit pager, bits.size) }
  for at in 0..bits.size by page_size {
    contents = bits[at..at + page_size]
    if @saved_bits.slice(at, at + page_size) != contents { @blob.write(edit pager, at, contents) }
  }

  @saved_bits = bits
}

fn to_whole_pages(pages: BitSet) -> List<u8> {
  var bits = List<u8>()
  for word in pages.key() { bits.put_le64(word) }
  bits.grow_to(bits.size.round_up(page_size), 0)
  bits
}
