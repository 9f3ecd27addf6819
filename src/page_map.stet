// Saves which pages a commit uses, as a bit for each, so that a writer needn't walk every dossier
// to find the free ones. The bits leave out the map's own pages, which saving it would change.
import bitset { BitSet }
import io
import ./blob { Blob }
import ./page { Damaged, page_size }
import ./page_contents { Pages }
import ./pager { Pager }

pub type PageMap { pub readonly blob: Blob, saved_bits: List<u8> }

// Whether the map that's saved in this blob has this page as in use. It depends only on the disk.
pub spec fn marks(blob: Blob, pages: Pages, number: Int) -> Bool {
  blob.links_to(pages, number) > 0
    or (0 <= number < 8 * blob.size and is_bit_set(blob.byte_at(pages, number / 8), number % 8))
}

spec fn is_bit_set(byte: u8, bit: Int) -> Bool { has_bit(u64(byte), bit) }

spec fn has_page(bits: [u8], number: Int) -> Bool {
  0 <= number < 8 * bits.size and is_bit_set(bits[number / 8], number % 8)
}

// Whether the bits in memory are those on the disk. A save relies on that, to skip unchanged pages.
pub spec fn PageMap.is_current(self, pages: Pages) -> Bool { @blob.holds(pages, @saved_bits) }

pub fn PageMap.load(file: io.File, blob: Blob) -> PageMap {
  claim if succeeds { result.blob == blob }
  claim every pages: Pages {
    if succeeds and pages.agree() { result.is_current(pages) }
  }

  if blob.size % page_size != 0 { fail Damaged { problem: "its page map can't be read" } }
  PageMap { blob, saved_bits: blob.read_all(file) }
}

// This includes the map's own pages.
pub fn PageMap.used_pages(self, file: io.File) -> BitSet {
  claim every pages: Pages {
    if succeeds and pages.agree() and @is_current(pages) {
      every n: Int { result.has(n) == marks(@blob, pages, n) }
    }
  }

  var used = from_bits(@saved_bits)
  used.add_all(@blob.page_numbers(file))
  used
}

// Records the pages that the pager uses, so this has to be a commit's last change.
pub fn PageMap.save(edit self, edit pager: Pager) {
  // Every page in use is marked, including those that the save itself takes.
  claim every pages: Pages {
    if succeeds and pages.agree() and (old self).is_current(pages) {
      @is_current(pages) and every n: Int {
        if pager.space.used.has(n) { marks(@blob, pages, n) }
      }
    }
  }

  // No other page is, unless the old map reached it twice or while it was free.
  claim every pages: Pages {
    if succeeds and pages.agree() and (old self).is_current(pages) {
      every n: Int {
        if marks(@blob, pages, n) and (old @blob).links_to(pages, n) <= (old pager).uses(n) {
          pager.space.used.has(n)
        }
      }
    }
  }

  claim every pages: Pages {
    if succeeds and pages.agree() { @blob.accounts_for(old @blob, pager, old pager, pages) }
  }

  var others = copy pager.space.used
  others.remove_all(@blob.page_numbers(pager.file))
  bits = to_whole_pages(others)

  if bits.size < @blob.size { @blob.shorten(edit pager, bits.size) }
  for at in 0..bits.size by page_size {
    invariant at % page_size == 0 and @saved_bits == old @saved_bits
    invariant every pages: Pages {
      if pages.agree() { @blob.accounts_for(old @blob, pager, old pager, pages) }
    }

    invariant every pages: Pages {
      if pages.agree() and (old self).is_current(pages) {
        @blob.size == max(at, min(@saved_bits.size, bits.size)) and every n in 0..@blob.size {
          @blob.byte_at(pages, n) == if n < at { bits[n] } else { @saved_bits[n] }
        }
      }
    }

    contents = bits[at..at + page_size]
    if @saved_bits.slice(at, at + page_size) != contents { @blob.write(edit pager, at, contents) }
  }

  @saved_bits = bits
}

fn from_bits(bits: [u8]) -> BitSet {
  require bits.size % 8 == 0
  claim every n: Int { result.has(n) == has_page(bits, n) }

  proof words_have_the_same_bits(bits)
  BitSet.of_words(bits.load_le64s(word => word))
}

fn to_whole_pages(used: BitSet) -> List<u8> {
  claim result.size % page_size == 0
  claim every n: Int { has_page(result, n) == used.has(n) }

  var bits = List<u8>()
  words = used.key()
  for done, word in words {
    invariant bits.size == 8 * done and every n in 0..done { bits.load_le64(8 * n) == words[n] }

    bits.put_le64(word)
  }

  proof words_have_the_same_bits(bits)

  // The words alone have all the pages, and the padding adds none.
  prove every n: Int { has_page(bits, n) == used.has(n) }
  bits.grow_to(bits.size.round_up(page_size), 0)
  bits
}

proof fn words_have_the_same_bits(bits: [u8]) {
  require bits.size % 8 == 0
  claim every n in 0..8 * bits.size {
    has_page(bits, n) == has_bit(bits.load_le64(8 * (n / 64)), n % 64)
  }

  prove every n in 0..8 * bits.size {
    has_page(bits, n) == has_bit(bits.load_le64(8 * (n / 64)), n % 64)
  } by {
    // The bit is in one of the word's bytes, and that byte is the one in `bits`.
    loaded_word_has_bytes(bits, 8 * (n / 64))
    word_has_bit(bits.load_le64(8 * (n / 64)), n % 64)
  }
}

proof fn word_has_bit(word: u64, bit: Int) {
  require 0 <= bit < 64
  claim has_bit(word, bit) == is_bit_set(byte_of(word, bit / 8), bit % 8)
}
