// The terms and lemmas that only the index's own proofs use.
part of index

// How many bytes the first `count` pieces cover.
spec fn covered(parts: [Piece], count: Int) -> Int { parts.get(count - 1)?.end else 0 }

// The byte at this offset in a tree whose root page has these contents.
spec fn byte_below(contents: [u8], levels: Levels, pages: Pages, at: Int) -> u8 {
  if levels == 0 { return contents.get(at) else 0 }

  child_capacity = capacity(levels - 1)
  subtree(contents, levels - 1, at / child_capacity).byte_at(pages, at % child_capacity)
}

// A tree holds what its root page says, even if that's a hole.
proof fn root_page_decides(tree: Tree, pages: Pages, at: Int) {
  about tree.byte_at(pages, at)
  claim if 0 <= at < capacity(tree.levels) {
    tree.byte_at(pages, at) == byte_below(pages.at(tree.root), tree.levels, pages, at)
  }
}
