// A run of bytes of any length: a first page, and overflow pages under an index. Each dossier is a
// blob, and so are the store's own records.
//
// Whatever lies past a blob's end, in its last page or in its index, is always zeros, as each
// change claims. So extending a blob has nothing to clear.
import bitset { BitSet }
import io
import ./index { Levels, Offset, Tree, capacity }
import ./page { Damaged, Link, Unreadable, page_size }
import ./page_contents { Pages }
import ./pager { Pager }

pub data Blob { size: Offset = 0, first_page: Link? = none, overflow_root: Link? = none }

// How many levels of index a blob of this size has.
pub fn levels_for(size: Offset) -> Levels {
  // Only a blob that spills has an index, which reaches its last byte and has no level to spare.
  claim (result == 0) == (size <= page_size)
  claim size <= page_size + capacity(result)
  claim if result > 1 { size > page_size + capacity(result - 1) }
  claim never panics
  claim terminates

  if size <= page_size { return 0 }

  var levels: Levels = 1
  while capacity(levels) < size - page_size { levels += 1 }
  levels
}

// The byte that a blob's pages hold at this offset, even if that's past its end.
pub spec fn Blob.byte_at(self, pages: Pages, at: Int) -> u8 {
  if at < page_size {
    @first().byte_at(pages, at)
  } else {
    @overflow().byte_at(pages, at - page_size)
  }
}

pub spec fn Blob.is_zero_past_end(self, pages: Pages) -> Bool {
  every n: Int {
    if n >= @size { @byte_at(pages, n) == 0 }
  }
}

pub spec fn Blob.holds(self, pages: Pages, data: [u8]) -> Bool {
  @size == data.size and every n in 0..data.size { data[n] == @byte_at(pages, n) }
}

// How many of a blob's links lead to this page.
pub spec fn Blob.links_to(self, pages: Pages, number: Int) -> Int {
  @first().links_to(pages, number) + @overflow().links_to(pages, number)
}

// Whether a change took just the pages that the blob gained, and freed just those that it lost. So
// it leaked none, and if each page had one owner, it freed none that any blob still reaches.
pub spec fn Blob.accounts_for(
  self,
  before: Blob,
  pager: Pager,
  pager_before: Pager,
  pages: Pages,
) -> Bool {
  every n: Int {
    pager.uses(n) - pager_before.uses(n) == @links_to(pages, n) - before.links_to(pages, n)
  }
}

pub fn Blob.read(self, file: io.File, at: Offset, size: Size) -> List<u8> {
  require size <= @size - at
  claim if succeeds { result.size == size }
  claim every pages: Pages {
    if succeeds and pages.agree() {
      every n in 0..size { result[n] == @byte_at(pages, at + n) }
    }
  }

  var data = List.filled(size, u8(0))
  split = bytes_in_first_page(at, size)
  if split > 0 { @first().read_into(file, at, edit data[..split]) }
  if split < size {
    @overflow().read_into(file, at + split - page_size, edit data[split..])
  }

  data
}

pub fn Blob.read_all(self, file: io.File) -> List<u8> {
  claim every pages: Pages {
    if succeeds and pages.agree() { @holds(pages, result) }
  }

  @read(file, 0, @size)
}

// A write past the end leaves a hole before it. Writing nothing changes nothing.
pub fn Blob.write(edit self, edit pager: Pager, at: Offset, data: [u8]) {
  require data.size <= Int.max_value() - at
  claim if succeeds {
    @size == if data.is_empty() { old @size } else { max(old @size, at + data.size) }
  }

  claim every pages: Pages {
    if succeeds and pages.agree() {
      every n: Int {
        @byte_at(pages, n)
          == if at <= n < at + data.size { data[n - at] } else { (old self).byte_at(pages, n) }
      }
    }
  }

  // The hole before a write past the end reads as zeros, and nothing is left past the new end.
  claim every pages: Pages {
    if succeeds and pages.agree() and (old self).is_zero_past_end(pages) {
      @is_zero_past_end(pages) and every n in old @size..at { @byte_at(pages, n) == 0 }
    }
  }

  claim every pages: Pages {
    if succeeds and pages.agree() { @accounts_for(old self, pager, old pager, pages) }
  }

  if data.is_empty() { return }
  @extend(edit pager, max(@size, at + data.size))

  split = bytes_in_first_page(at, data.size)
  if split > 0 {
    @first_page = @first().write(edit pager, at, data[..split]).root
  }

  if split < data.size {
    @overflow_root = @overflow().write(edit pager, at + split - page_size, data[split..]).root
  }
}

pub fn Blob.extend(edit self, edit pager: Pager, size: Offset) {
  require size >= @size
  claim if succeeds { @size == size }
  claim every pages: Pages {
    if succeeds and pages.agree() {
      every n: Int { @byte_at(pages, n) == (old self).byte_at(pages, n) }
    }
  }

  // An extension reads as zeros.
  claim every pages: Pages {
    if succeeds and pages.agree() and (old self).is_zero_past_end(pages) {
      @is_zero_past_end(pages) and every n in old @size..size { @byte_at(pages, n) == 0 }
    }
  }

  claim every pages: Pages {
    if succeeds and pages.agree() { @accounts_for(old self, pager, old pager, pages) }
  }

  var overflow = @overflow()
  while overflow.levels < levels_for(size) {
    invariant every pages: Pages {
      if pages.agree() {
        every n: Int { overflow.byte_at(pages, n) == @overflow().byte_at(pages, n) }
      }
    }

    invariant every pages: Pages {
      if pages.agree() {
        every n: Int {
          overflow.spare(pager, pages, n) == @overflow().spare(old pager, pages, n)
        }
      }
    }

    overflow = overflow.add_level(edit pager)
  }

  @overflow_root = overflow.root
  @size = size
}

pub fn Blob.shorten(edit self, edit pager: Pager, size: Offset) {
  require size <= @size

  // What's kept is unchanged, and nothing is left of the rest, even in the page that was cut.
  claim if succeeds { @size == size }
  claim every pages: Pages {
    if succeeds and pages.agree() {
      every n: Int {
        @byte_at(pages, n) == if n < size { (old self).byte_at(pages, n) } else { 0 }
      }
    }
  }

  claim every pages: Pages {
    if succeeds and pages.agree() { @is_zero_past_end(pages) }
  }

  claim every pages: Pages {
    if succeeds and pages.agree() { @accounts_for(old self, pager, old pager, pages) }
  }

  // An empty blob has no pages, so it can be dropped.
  claim if succeeds and size == 0 { self == Blob {} }

  @first_page = @first().clear_from(edit pager, size).root

  var overflow = @overflow().clear_from(edit pager, max(size - page_size, 0))
  while overflow.levels > levels_for(size) {
    invariant overflow.levels >= levels_for(size)
    invariant every pages: Pages {
      if pages.agree() {
        every n: Int {
          overflow.byte_at(pages, n)
            == if n < size - page_size { (old self).overflow().byte_at(pages, n) } else { 0 }
        }
      }
    }

    invariant every pages: Pages {
      if pages.agree() {
        not overflow.has_page_from(pages, max(size - page_size, 0)) and every n: Int {
          overflow.spare(pager, pages, n) - @first().links_to(pages, n)
            == (old pager).uses(n) - (old self).links_to(pages, n)
        }
      }
    }

    overflow = overflow.remove_level(edit pager)
  }

  @overflow_root = overflow.root
  @size = size
}

pub fn Blob.replace_all(edit self, edit pager: Pager, data: [u8]) {
  claim every pages: Pages {
    if succeeds and pages.agree() { @holds(pages, data) and @is_zero_past_end(pages) }
  }

  claim every pages: Pages {
    if succeeds and pages.agree() { @accounts_for(old self, pager, old pager, pages) }
  }

  @shorten(edit pager, 0)
  @write(edit pager, 0, data)
}

// Copies a blob that's in `source` to the pager's file, a page at a time, and returns the copy.
pub fn Blob.copy_to(self, source: io.File, edit pager: Pager) -> Blob {
  claim if succeeds { result.size == @size }
  claim every pages: Pages {
    if succeeds and pages.agree() {
      every n: Int {
        result.byte_at(pages, n) == if n < @size { @byte_at(pages, n) } else { 0 }
      }
    }
  }

  claim every pages: Pages {
    if succeeds and pages.agree() { result.is_zero_past_end(pages) }
  }

  claim every pages: Pages {
    if succeeds and pages.agree() { result.accounts_for(Blob {}, pager, old pager, pages) }
  }

  Blob {
    size: @size,
    first_page: @first().copy_to(source, edit pager, @size).root,
    overflow_root: @overflow().copy_to(source, edit pager, max(@size - page_size, 0)).root,
  }
}

// Releases the pages of a blob that's being dropped. Returns false if a damaged index hid some.
pub fn Blob.discard(self, edit pager: Pager) -> Bool {
  claim if succeeds { result == page.load never failed }
  claim every pages: Pages {
    if succeeds and pages.agree() {
      every n: Int {
        released = (old pager).uses(n) - pager.uses(n)
        0 <= released <= @links_to(pages, n) and (not result or released == @links_to(pages, n))
      }
    }
  }

  pager.release(@first_page)
  @overflow().discard(edit pager)
}

// Only a faulty engine leaves anything there, and an extension would bring it back.
pub fn Blob.has_anything_past_end(self, file: io.File) -> Bool {
  claim every pages: Pages {
    if succeeds and pages.agree() and not result { @is_zero_past_end(pages) }
  }

  @first().has_anything_from(file, @size)
    or @overflow().has_anything_from(file, max(@size - page_size, 0))
}

// Visits each page as the link to it and its level, which is 0 for a data page.
pub fn Blob.each_page<E>(
  self,
  file: io.File,
  visit: fn(Link, Levels) fails E | Damaged | Unreadable | io.Error,
) {
  @first().each_page(file, visit)
  @overflow().each_page(file, visit)
}

pub fn Blob.page_numbers(self, file: io.File) -> BitSet {
  claim every pages: Pages {
    if succeeds and pages.agree() {
      every n: Int { result.has(n) == (@links_to(pages, n) > 0) }
    }
  }

  var found = BitSet.new()
  @add_pages_to(file, edit found)
  found
}

pub fn Blob.add_pages_to(self, file: io.File, edit found: BitSet) {
  claim every pages: Pages {
    if succeeds and pages.agree() {
      every n: Int {
        found.has(n) == ((old found).has(n) or @links_to(pages, n) > 0)
      }
    }
  }

  @first().add_pages_to(file, edit found)
  @overflow().add_pages_to(file, edit found)
}

fn Blob.first(self) -> Tree { Tree { root: @first_page, levels: 0 } }

// This tree's offset 0 is the first byte after the first page.
fn Blob.overflow(self) -> Tree { Tree { root: @overflow_root, levels: levels_for(@size) } }

fn bytes_in_first_page(at: Offset, size: Size) -> Size {
  if at >= page_size { 0 } else { min(size, page_size - at) }
}
