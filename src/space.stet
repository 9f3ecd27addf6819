// Decides which pages are free. A page that the last commit uses stays reserved even after a change
// releases it, since a crash would bring that commit back.
import bitset { BitSet }
import ./page { PageNumber, header_pages }

pub type Space {
  pub readonly committed: BitSet,  // the pages that the last commit uses
  pub readonly used: BitSet,       // the pages that would be in use if we committed now
  pub readonly end: Size,          // where the file grows when no page is free
  free: BitSet,
  search_from: Size,
}
  claim header_pages <= @end
  claim every n: Int {
    if @is_reserved(n) { n < @end }
  }
  claim every n: Int {
    @free.has(n) == (header_pages <= n < @end and not @is_reserved(n))
  }
  claim every n: Int {
    if @free.has(n) { @search_from <= n }
  }

pub spec fn Space.is_reserved(self, number: Int) -> Bool {
  @committed.has(number) or @used.has(number)
}

// Starts from a commit that uses these pages.
pub fn Space.new(committed: BitSet) -> Space {
  claim every n: Int { result.committed.has(n) == committed.has(n) }
  claim every n: Int { result.used.has(n) == committed.has(n) }

  end = pages_needed(committed)
  var free = committed.complement(end)
  free.retain_all(BitSet.new().complement(header_pages).complement(end))
  Space { committed: copy committed, used: copy committed, end, free, search_from: 0 }
}

// How many pages long a file has to be to hold these pages and the headers.
fn pages_needed(pages: BitSet) -> Size {
  claim header_pages <= result and every n: Int {
    if pages.has(n) { n < result }
  }

  end = max(header_pages, if pages.last() is some(last) { last + 1 } else { 0 })
  if pages.first_from(end) is not none { panic("a set has no number after its last") }
  end
}

pub fn Space.allocate(edit self) -> PageNumber {
  // Nobody else has this page, in the last commit or since.
  claim not (old self).is_reserved(result)

  // It's the lowest free page, so the file grows only when all of its pages are taken.
  claim every n in header_pages..result { (old self).is_reserved(n) }
  claim every n: Int { @used.has(n) == (n == result or (old @used).has(n)) }
  claim identical(@committed, old @committed)

  number = @free.first_from(@search_from) else @end
  @free.remove(number)
  @used.add(number)
  @search_from = number + 1
  @end = max(@end, number + 1)
  number
}

pub fn Space.release(edit self, number: PageNumber) {
  require @used.has(number)
  claim every n: Int { @used.has(n) == (n != number and (old @used).has(n)) }
  claim identical(@committed, old @committed)

  @used.remove(number)
  if not @committed.has(number) {
    @free.add(number)
    @search_from = min(@search_from, number)
  }
}
