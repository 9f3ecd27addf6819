// The terms and lemmas that only the index's own proofs use.
part of index

// How many bytes the first `count` pieces cover.
spec fn covered(parts: [Piece], count: Int) -> Int { parts.get(count - 1)?.end else 0 }

// The byte at this offset in a tree whose root page has these contents.
spec fn byte_below(contents: [u8], levels: Levels, pages: Pages, at: Int) -> u8 {
  if levels == 0 { return contents.get(at) else 0 }

  child_capacity = capacity(levels - 1)
  subtree(contents, levels - 1, at / child_capacity).byte_at(pages, at % child_capacity)
}

// A tree holds what its root page says, even if that's a hole.
proof fn root_page_decides(tree: Tree, pages: Pages, at: Int) {
  about tree.byte_at(pages, at)
  claim if 0 <= at < capacity(tree.levels) {
    tree.byte_at(pages, at) == byte_below(pages.at(tree.root), tree.levels, pages, at)
  }
}

// How many links lead to this page from below a root page that has these contents.
spec fn links_below(contents: [u8], levels: Levels, pages: Pages, number: Int) -> Int {
  links_in_slots(contents, levels, pages, number, fanout)
}

// Holes add no links.
proof fn only_first_slot_counts(
  contents: [u8],
  levels: Levels,
  pages: Pages,
  number: Int,
  slots: Int,
) {
  about links_in_slots(contents, levels, pages, number, slots)
  claim if levels > 0
      and 0 < slots <= fanout
      and every s in 1..slots { link_in(contents, s) is none } {
    links_in_slots(contents, levels, pages, number, slots)
      == subtree(contents, levels - 1, 0).links_to(pages, number)
  }

  if slots > 1 {
    only_first_slot_counts(contents, levels, pages, number, slots - 1)
  }
}

proof fn root_page_counts(tree: Tree, pages: Pages, number: Int) {
  about tree.links_to(pages, number)
  claim tree.links_to(pages, number)
    == Int(tree.root is some(root) and root.number == number)
      + links_below(pages.at(tree.root), tree.levels, pages, number)
}

// The links below an index page have changed by just as many as those below this slot.
spec fn counts_follow_slot(before: [u8], after: [u8], slot: Int) -> Bool {
  every pages: Pages {
    every levels in 1..=max_levels {
      every n: Int {
        links_below(after, levels, pages, n) - links_below(before, levels, pages, n)
          == subtree(after, levels - 1, slot).links_to(pages, n)
            - subtree(before, levels - 1, slot).links_to(pages, n)
      }
    }
  }
}

proof fn one_slot_changes(before: [u8], after: [u8], slot: Int) {
  require 0 <= slot < fanout
  require every s in 0..fanout { s == slot or link_in(after, s) == link_in(before, s) }
  claim counts_follow_slot(before, after, slot)

  prove every pages: Pages {
    every levels in 1..=max_levels {
      every n: Int {
        every slots in 0..=fanout {
          links_in_slots(after, levels, pages, n, slots)
              - links_in_slots(before, levels, pages, n, slots)
            == if slots <= slot {
              0
            } else {
              subtree(after, levels - 1, slot).links_to(pages, n)
                - subtree(before, levels - 1, slot).links_to(pages, n)
            }
        }
      }
    }
  }
}
