// Stores pages in the file. A page is never changed in place: its new contents go to a free page,
// so the last commit stays whole until the header moves on from it.
import bitset { BitSet }
import io
import xxh
import ./header
import ./page { Damaged, Link, header_pages, page_size }
import ./space { Space }

pub type Pager { pub readonly file: io.File, pub readonly space: Space }
  // Only a commit changes which pages count as committed.
  claim every method except [commit] {
    every n: Int { @space.committed.has(n) == (old @space).committed.has(n) }
  }

// 1 if this page is in use, and otherwise 0, to compare with the number of links that lead to it.
pub spec fn Pager.uses(self, number: Int) -> Int { Int(@space.used.has(number)) }

// Takes over a file whose last commit uses these pages, and cuts off what follows the last of them.
pub fn Pager.new(take file: io.File, committed: BitSet) -> Pager {
  claim never uses files except [files.read, io.File.resize]
  claim before io.File.resize(_, size) {
    size >= header_pages * page_size and every n: Int {
      if committed.has(n) { (n + 1) * page_size <= size }
    }
  }

  claim if succeeds {
    every n: Int { result.space.committed.has(n) == committed.has(n) }
  }

  space = Space.new(committed)
  trim(file, space)
  Pager { file, space }
}

// Takes over a file that has no commit yet. Every page counts as free, so the file has to be empty.
pub fn Pager.in_empty_file(take file: io.File) -> Pager {
  if file.size() != 0 { panic("a new store's file is empty") }
  Pager { file, space: Space.new(BitSet.new()) }
}

fn trim(file: io.File, space: Space) {
  needed = space.end * page_size
  if file.size() > needed { file.resize(needed) }
}

// Whether a page that's in use is past the end of the file.
pub fn Pager.is_cut_short(self) -> Bool {
  @space.used.last() is some(last) and @file.size() < (last + 1) * page_size
}

// Returns none for a page of zeros, which becomes a hole. Any other page is written whole, so
// nothing is left of what it held before.
pub fn Pager.store(edit self, contents: [u8]) -> Link? {
  require contents.size == page_size

  // No write touches a header, a page of the last commit or a page that a pending change uses.
  claim never uses files except [io.File.write_at]
  claim before io.File.write_at(_, at, written) {
    written == contents
      and at % page_size == 0
      and at / page_size >= header_pages
      and not (old @space).is_reserved(at / page_size)
  }

  // The file grows only when no page is free.
  claim before io.File.write_at(_, at, _) {
    every n in header_pages..at / page_size { (old @space).is_reserved(n) }
  }

  // The link leads to where the contents were written, and has their checksum.
  claim if succeeds and result is some(link) {
    link.checksum == xxh.xxh64(contents)
      and any io.File.write_at(_, at, _) returned _ { at == link.number * page_size }
  }

  claim if succeeds {
    every n: Int {
      @uses(n) == (old self).uses(n) + Int(result is some(link) and link.number == n)
    }
  }

  claim if succeeds { (result is none) == contents.all(byte => byte == 0) }
  claim if succeeds and result is none { identical(@space, old @space) }

  if contents.all(byte => byte == 0) { return none }
  number = @space.allocate()
  @file.write_at(number * page_size, contents)
  Link.to(number, contents)
}

pub fn Pager.release(edit self, link: Link?) {
  claim if succeeds {
    every n: Int {
      @uses(n) == (old self).uses(n) - Int(link is some(to) and to.number == n)
    }
  }

  some(Link { number, .. }) = link else return
  if not @space.used.has(number) {
    fail Damaged { problem: "page {number} is in use but marked as free" }
  }

  @space.release(number)
}

pub fn Pager.release_all_but(edit self, kept: BitSet) {
  claim every n: Int {
    @space.used.has(n) == ((old @space).used.has(n) and kept.has(n))
  }

  var others = copy @space.used
  others.remove_all(kept)
  numbers = others.list()
  for done, number in numbers {
    invariant every n: Int {
      @space.used.has(n) == ((old @space).used.has(n) and not numbers[..done].has(n))
    }

    @space.release(number)
  }
}

pub fn Pager.rewrite(edit self, link: Link?, contents: [u8]) -> Link? {
  @release(link)
  @store(contents)
}

pub fn Pager.commit(edit self, record: [u8]) {
  // What the commit released becomes free only once the commit is on the disk.
  claim if fails { identical(@space, old @space) }
  claim if succeeds { header.publish returned _ }
  claim before header.publish(_, published) { published == record }
  claim if succeeds {
    every n: Int { @space.committed.has(n) == (old @space).used.has(n) }
  }

  header.publish(@file, record)
  @space = Space.new(@space.used)
}

// Frees the pages stored since the last commit, and gives back the room that they added to the
// file.
pub fn Pager.roll_back(edit self) {
  claim never uses files except [files.read, io.File.resize]
  claim before io.File.resize(_, size) {
    size >= header_pages * page_size and every n: Int {
      if (old @space).committed.has(n) { (n + 1) * page_size <= size }
    }
  }

  claim every n: Int { @space.used.has(n) == (old @space).committed.has(n) }

  @space = Space.new(@space.committed)
  trim(@file, @space)
}
