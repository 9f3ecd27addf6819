// A tree of index pages, whose leaves are data pages. Any subtree may be missing, and then it's a
// hole. A change returns a new tree, and releases the pages of the old one that it replaced.
part proofs/index

import bitset { BitSet }
import io
import ./page { Damaged, Link, PageNumber, Unreadable, page_size }
import ./page_contents { Pages }
import ./pager { Pager }

// A slot of an index page is a page's number and its checksum, or zeros for a hole. So an index
// page with nothing below it is all zeros, and the pager turns it into a hole too.
const slot_size = 16
const fanout = page_size / slot_size

// Seven levels reach every offset that an Int can name.
pub const max_levels = 7
pub type Levels = Int where 0 <= it <= max_levels
pub type Offset = Int where it >= 0, "can't be negative"

// With no levels of index, the root is a data page.
pub data Tree { root: Link?, levels: Levels }

// How many bytes a tree with this many levels holds.
pub table capacity(levels: Levels) -> Offset {
  0 => 1 << 12
  1 => 1 << 20
  2 => 1 << 28
  3 => 1 << 36
  4 => 1 << 44
  5 => 1 << 52
  6 => 1 << 60
  7 => Int.max_value()
}

claim capacity(0) == page_size

claim every levels in 1..=max_levels {
  capacity(levels) == min(fanout * capacity(levels - 1), Int.max_value())
}

// The byte that a tree holds at this offset. A hole is zeros, and so is all beyond the tree's
// reach.
pub spec fn Tree.byte_at(self, pages: Pages, at: Int) -> u8 {
  decreases @levels

  if @root is none or not 0 <= at < capacity(@levels) { return 0 }
  if @levels == 0 { return pages.at(@root)[at] }

  child_capacity = capacity(@levels - 1)
  subtree(pages.at(@root), @levels - 1, at / child_capacity).byte_at(pages, at % child_capacity)
}

// How many of a tree's links lead to this page, counting the one to its root.
pub spec fn Tree.links_to(self, pages: Pages, number: Int) -> Int {
  decreases (@levels, fanout + 1)
  claim result >= 0

  root = @root else return 0
  Int(root.number == number) + links_in_slots(pages.at(root), @levels, pages, number, fanout)
}

// The same for the subtrees in the first few slots of a root page that has these contents.
spec fn links_in_slots(
  contents: [u8],
  levels: Levels,
  pages: Pages,
  number: Int,
  slots: Int,
) -> Int {
  decreases (levels, slots)
  claim result >= 0

  if levels == 0 or not 0 < slots <= fanout { return 0 }
  links_in_slots(contents, levels, pages, number, slots - 1)
    + subtree(contents, levels - 1, slots - 1).links_to(pages, number)
}

// 1 for a page that's in use and that the tree doesn't reach, and below 0 for a free one that it
// does. A change that keeps this the same takes just the pages that the tree gains, and frees just
// those that it loses.
pub spec fn Tree.spare(self, pager: Pager, pages: Pages, number: Int) -> Int {
  pager.uses(number) - @links_to(pages, number)
}

// Whether a tree has a page that lies wholly at or after this offset.
pub spec fn Tree.has_page_from(self, pages: Pages, at: Int) -> Bool {
  decreases @levels

  if @root is none or at >= capacity(@levels) { return false }
  if at <= 0 { return true }
  if @levels == 0 { return false }

  child_capacity = capacity(@levels - 1)
  cut_slot = at / child_capacity
  (any slot in cut_slot + 1..fanout { link_in(pages.at(@root), slot) is not none })
    or subtree(pages.at(@root), @levels - 1, cut_slot).has_page_from(pages, at % child_capacity)
}

spec fn subtree(contents: [u8], levels: Levels, slot: Int) -> Tree {
  Tree { root: link_in(contents, slot), levels }
}

// The link that's in this slot of an index page.
spec fn link_in(contents: [u8], slot: Int) -> Link? {
  if contents.size != page_size or not 0 <= slot < fanout { return none }

  number = try PageNumber.of(contents.load_le64(slot * slot_size))
  Link { number, checksum: contents.load_le64(slot * slot_size + 8) }
}

// Fills `into` with the bytes from `at` on.
pub fn Tree.read_into(self, file: io.File, at: Offset, edit into: [u8]) {
  require into.size <= capacity(@levels) - at
  claim every pages: Pages {
    if succeeds and pages.agree() {
      every n in 0..into.size { into[n] == @byte_at(pages, at + n) }
    }
  }

  root = @root else return into.fill(0)
  contents = page.load(file, root)
  if @levels == 0 { return into.copy_from(contents[at..at + into.size]) }

  parts = pieces(at, into.size, capacity(@levels - 1))
  for done, piece in parts {
    invariant every pages: Pages {
      if pages.agree() {
        pages.at(@root) == contents
          and every n in 0..covered(parts, done) { into[n] == @byte_at(pages, at + n) }
      }
    }

    @child(contents, piece.slot).read_into(file, piece.at, edit into[piece.start..piece.end])
  }
}

pub fn Tree.write(self, edit pager: Pager, at: Offset, data: [u8]) -> Tree {
  require data.size <= capacity(@levels) - at
  claim if succeeds { result.levels == @levels }
  claim every pages: Pages {
    if succeeds and pages.agree() {
      every n: Int {
        result.byte_at(pages, n)
          == if at <= n < at + data.size { data[n - at] } else { @byte_at(pages, n) }
      }
    }
  }

  claim every pages: Pages {
    if succeeds and pages.agree() {
      every n: Int { result.spare(pager, pages, n) == @spare(old pager, pages, n) }
    }
  }

  if data.is_empty() { return self }
  if @levels == 0 and data.size == page_size { return @with_root_page(edit pager, data) }

  var contents = page.load_or_zeros(pager.file, @root)
  if @levels == 0 {
    contents[at..at + data.size].copy_from(data)
  } else {
    spec before = contents
    parts = pieces(at, data.size, capacity(@levels - 1))
    for done, piece in parts {
      invariant contents.size == page_size
      invariant every pages: Pages {
        if pages.agree() {
          pages.at(@root) == before and every n in 0..capacity(@levels) {
            byte_below(contents, @levels, pages, n)
              == if at <= n < at + covered(parts, done) { data[n - at] } else { @byte_at(pages, n) }
          }
        }
      }

      invariant every pages: Pages {
        if pages.agree() {
          every n: Int {
            pager.uses(n) - links_below(contents, @levels, pages, n)
              == (old pager).uses(n) - links_below(before, @levels, pages, n)
          }
        }
      }

      child = @child(contents, piece.slot).write(edit pager, piece.at, data[piece.start..piece.end])
      set_slot(edit contents, piece.slot, child.root)
    }
  }

  @with_root_page(edit pager, contents)
}

// Turns everything from `at` on into zeros, and releases the pages that lie wholly there.
pub fn Tree.clear_from(self, edit pager: Pager, at: Offset) -> Tree {
  claim if succeeds { result.levels == @levels }
  claim every pages: Pages {
    if succeeds and pages.agree() {
      every n: Int {
        result.byte_at(pages, n) == if n < at { @byte_at(pages, n) } else { 0 }
      }
    }
  }

  claim every pages: Pages {
    if succeeds and pages.agree() {
      every n: Int { result.spare(pager, pages, n) == @spare(old pager, pages, n) }
    }
  }

  claim if succeeds and at == 0 { result.root is none }
  claim every pages: Pages {
    if succeeds and pages.agree() { not result.has_page_from(pages, at) }
  }

  if @root is none or at >= capacity(@levels) { return self }
  if @levels == 0 and at == 0 {
    pager.release(@root)
    return Tree { root: none, levels: 0 }
  }

  var contents = page.load_or_zeros(pager.file, @root)
  if @levels == 0 {
    contents[at..].fill(0)
  } else {
    child_capacity = capacity(@levels - 1)
    cut_slot = at / child_capacity
    spec before = contents
    for slot in cut_slot..fanout {
      invariant contents.size == page_size
      invariant every s in 0..fanout {
        if s < cut_slot or s >= slot { link_in(contents, s) == link_in(before, s) }
      }

      invariant every pages: Pages {
        if pages.agree() {
          pages.at(@root) == before and every s in cut_slot..slot {
            every n: Int {
              subtree(contents, @levels - 1, s).byte_at(pages, n)
                == if s == cut_slot and n < at % child_capacity {
                  subtree(before, @levels - 1, s).byte_at(pages, n)
                } else {
                  0
                }
            }
          }
        }
      }

      invariant every pages: Pages {
        if pages.agree() {
          every n: Int {
            pager.uses(n) - links_below(contents, @levels, pages, n)
              == (old pager).uses(n) - links_below(before, @levels, pages, n)
          }
        }
      }

      invariant if at == 0 {
        every n in 0..slot * slot_size { contents[n] == 0 }
      }

      invariant every s in cut_slot + 1..slot { link_in(contents, s) is none }
      invariant every pages: Pages {
        if pages.agree() and slot > cut_slot {
          not subtree(contents, @levels - 1, cut_slot).has_page_from(pages, at % child_capacity)
        }
      }

      kept = if slot == cut_slot { at % child_capacity } else { 0 }
      child = @child(contents, slot).clear_from(edit pager, kept)
      set_slot(edit contents, slot, child.root)
    }
  }

  @with_root_page(edit pager, contents)
}

// Returns a copy of the first `size` bytes of a tree that's in `source`. Holes stay holes.
pub fn Tree.copy_to(self, source: io.File, edit pager: Pager, size: Offset) -> Tree {
  claim if succeeds { result.levels == @levels }
  claim every pages: Pages {
    if succeeds and pages.agree() {
      every n: Int {
        result.byte_at(pages, n) == if n < size { @byte_at(pages, n) } else { 0 }
      }
    }
  }

  // It takes just the copy's pages, and frees none.
  claim every pages: Pages {
    if succeeds and pages.agree() {
      every n: Int { result.spare(pager, pages, n) == (old pager).uses(n) }
    }
  }

  if @root is none or size == 0 { return Tree { root: none, levels: @levels } }

  var original = page.load_or_zeros(source, @root)
  if @levels == 0 {
    original[min(size, page_size)..].fill(0)
    return Tree { root: pager.store(original), levels: 0 }
  }

  child_capacity = capacity(@levels - 1)
  var contents = List.filled(page_size, u8(0))
  for slot in 0..min(size.ceil_div(child_capacity), fanout) {
    invariant contents.size == page_size
    invariant every s in slot..fanout { link_in(contents, s) is none }
    invariant every pages: Pages {
      if pages.agree() {
        pages.at(@root) == original and every s in 0..slot {
          every n: Int {
            subtree(contents, @levels - 1, s).byte_at(pages, n)
              == if n < size - s * child_capacity {
                subtree(original, @levels - 1, s).byte_at(pages, n)
              } else {
                0
              }
          }
        }
      }
    }

    invariant every pages: Pages {
      if pages.agree() {
        every n: Int {
          pager.uses(n) - links_below(contents, @levels, pages, n) == (old pager).uses(n)
        }
      }
    }

    child = @child(original, slot).copy_to(source, edit pager, size - slot * child_capacity)
    set_slot(edit contents, slot, child.root)
  }

  Tree { root: pager.store(contents), levels: @levels }
}

// Releases the tree's pages, even damaged ones. Returns false if an index page was damaged, since
// those below it can't be found, and stay in use.
pub fn Tree.discard(self, edit pager: Pager) -> Bool {
  claim if succeeds { result == page.load never failed }
  claim every pages: Pages {
    if succeeds and pages.agree() {
      every n: Int {
        released = (old pager).uses(n) - pager.uses(n)
        0 <= released <= @links_to(pages, n) and (not result or released == @links_to(pages, n))
      }
    }
  }

  root = @root else return true
  pager.release(root)
  if @levels == 0 { return true }

  contents = page.load(pager.file, root) catch Damaged(_) { return false }
  var is_complete = true
  for slot in 0..fanout {
    invariant every pages: Pages {
      if pages.agree() {
        pages.at(root) == contents and every n: Int {
          released = (old pager).uses(n) - pager.uses(n)
          links = Int(n == root.number) + links_in_slots(contents, @levels, pages, n, slot)
          0 <= released <= links and (not is_complete or released == links)
        }
      }
    }

    if not @child(contents, slot).discard(edit pager) { is_complete = false }
  }

  is_complete
}

// Whether anything from `at` on is a byte other than zero, or a page that lies wholly there.
pub fn Tree.has_anything_from(self, file: io.File, at: Offset) -> Bool {
  claim every pages: Pages {
    if succeeds and pages.agree() and not result {
      every n: Int {
        if n >= at { @byte_at(pages, n) == 0 }
      }
    }
  }

  if at >= capacity(@levels) { return false }
  root = @root else return false
  if at == 0 { return true }

  contents = page.load(file, root)
  if @levels == 0 { return contents[at..].any(byte => byte != 0) }

  child_capacity = capacity(@levels - 1)
  cut_slot = at / child_capacity
  for slot in cut_slot + 1..fanout {
    invariant every s in cut_slot + 1..slot { link_in(contents, s) is none }

    if get_slot(contents, slot) is not none { return true }
  }

  child = @child(contents, cut_slot)
  has_any = child.has_anything_from(file, at % child_capacity)
  prove every pages: Pages {
    if pages.agree() and not has_any {
      every n in at..capacity(@levels) { byte_below(contents, @levels, pages, n) == 0 }
    }
  }

  has_any
}

// Puts the tree in the first slot of a new root.
pub fn Tree.add_level(self, edit pager: Pager) -> Tree {
  require @levels < max_levels
  claim if succeeds { result.levels == @levels + 1 }
  claim every pages: Pages {
    if succeeds and pages.agree() {
      every n: Int { result.byte_at(pages, n) == @byte_at(pages, n) }
    }
  }

  claim every pages: Pages {
    if succeeds and pages.agree() {
      every n: Int { result.spare(pager, pages, n) == @spare(old pager, pages, n) }
    }
  }

  var contents = List.filled(page_size, u8(0))
  set_slot(edit contents, 0, @root)
  Tree { root: pager.store(contents), levels: @levels + 1 }
}

// Undoes `add_level`. It leaks no page as long as every slot of the root but the first is a hole.
pub fn Tree.remove_level(self, edit pager: Pager) -> Tree {
  require @levels > 0
  claim if succeeds { result.levels == @levels - 1 }
  claim every pages: Pages {
    if succeeds and pages.agree() {
      every n: Int {
        result.byte_at(pages, n) == if n < capacity(@levels - 1) { @byte_at(pages, n) } else { 0 }
      }
    }
  }

  claim every pages: Pages {
    every at in 0..=capacity(@levels - 1) {
      if succeeds and pages.agree() and not @has_page_from(pages, at) {
        not result.has_page_from(pages, at)
          and every n: Int { result.spare(pager, pages, n) == @spare(old pager, pages, n) }
      }
    }
  }

  contents = page.load_or_zeros(pager.file, @root)
  pager.release(@root)
  @child(contents, 0)
}

// Visits each page as the link to it and its level, which is 0 for a data page.
pub fn Tree.each_page<E>(
  self,
  file: io.File,
  visit: fn(Link, Levels) fails E | Damaged | Unreadable | io.Error,
) fails E | Damaged | Unreadable | io.Error {
  root = @root else return
  visit(root, @levels)
  if @levels == 0 { return }

  contents = page.load(file, root)
  for slot in 0..fanout { @child(contents, slot).each_page(file, visit) }
}

// Adds the number of each page that the tree reaches. A proof can't follow `each_page` to do this.
pub fn Tree.add_pages_to(self, file: io.File, edit found: BitSet) {
  claim every pages: Pages {
    if succeeds and pages.agree() {
      every n: Int {
        found.has(n) == ((old found).has(n) or @links_to(pages, n) > 0)
      }
    }
  }

  root = @root else return
  found.add(root.number)
  if @levels == 0 { return }

  contents = page.load(file, root)
  for slot in 0..fanout {
    invariant every pages: Pages {
      if pages.agree() {
        pages.at(root) == contents and every n: Int {
          found.has(n)
            == ((old found).has(n)
              or n == root.number
              or links_in_slots(contents, @levels, pages, n, slot) > 0)
        }
      }
    }

    @child(contents, slot).add_pages_to(file, edit found)
  }
}

fn Tree.with_root_page(self, edit pager: Pager, contents: [u8]) -> Tree {
  claim if succeeds { result.levels == @levels }
  claim every pages: Pages {
    if succeeds and pages.agree() { pages.at(result.root) == contents }
  }

  claim if succeeds and contents.all(byte => byte == 0) { result.root is none }
  claim every pages: Pages {
    if succeeds and pages.agree() {
      every n: Int {
        result.spare(pager, pages, n)
          == @spare(old pager, pages, n)
            + links_below(pages.at(@root), @levels, pages, n)
            - links_below(contents, @levels, pages, n)
      }
    }
  }

  Tree { root: pager.rewrite(@root, contents), levels: @levels }
}

// `contents` is the tree's root page.
fn Tree.child(self, contents: [u8], slot: Size) -> Tree {
  Tree { root: get_slot(contents, slot), levels: @levels - 1 }
}

fn get_slot(contents: [u8], slot: Size) -> Link? {
  claim if succeeds and contents.size == page_size { result == link_in(contents, slot) }

  saved = contents.load_le64(slot * slot_size)
  if saved == 0 { return none }

  number = PageNumber.of(saved) else fail Damaged { problem: "an index leads to page {saved}" }
  Link { number, checksum: contents.load_le64(slot * slot_size + 8) }
}

fn set_slot(edit contents: [u8], slot: Size, link: Link?) {
  claim contents.size == old contents.size
  claim if contents.size == page_size {
    every s in 0..fanout {
      link_in(contents, s) == if s == slot { link } else { link_in(old contents, s) }
    }
  }

  claim every n in 0..contents.size {
    if slot * slot_size <= n < (slot + 1) * slot_size {
      link is not none or contents[n] == 0
    } else {
      contents[n] == (old contents)[n]
    }
  }

  claim if contents.size == page_size { counts_follow_slot(old contents, contents, slot) }

  contents.store_le64(slot * slot_size, if link is some(to) { u64(to.number) } else { 0 })
  contents.store_le64(slot * slot_size + 8, link?.checksum else 0)
  proof if contents.size == page_size { one_slot_changes(old contents, contents, slot) }
}

// The bytes `start..end` of a read or a write belong at `at` in the child that's in `slot`.
data Piece { slot: Int, at: Int, start: Int, end: Int }

// Divides the `size` bytes from `at` on among children that each hold `child_capacity`.
fn pieces(at: Offset, size: Size, child_capacity: Offset) -> List<Piece> {
  require child_capacity > 0
  claim every piece in result {
    piece.slot * child_capacity + piece.at == at + piece.start
      and 0 <= piece.at < piece.at + piece.end - piece.start <= child_capacity
  }

  // The pieces follow one another, and no byte is left out.
  claim every n, piece in result { piece.start == covered(result, n) }
  claim covered(result, result.size) == size
  claim every piece in result { 0 <= piece.start < piece.end <= size }

  var found = List<Piece>(), start = 0
  while start < size {
    invariant 0 <= start <= size and start == covered(found, found.size)

    within = (at + start) % child_capacity
    end = start + min(size - start, child_capacity - within)
    found.push(Piece { slot: (at + start) / child_capacity, at: within, start, end })
    start = end
  }

  found
}
