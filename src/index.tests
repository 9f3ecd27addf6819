import system { FakeDisk }
import ./helpers/engine { empty_pager }

with Fs, Disk, FileInfo, FileControl = FakeDisk.new()

// The buffer starts out dirty, so that a hole has to be filled in.
fn Tree.bytes_at(self, pager: Pager, at: Offset, size: Size) -> List<u8> {
  var buffer = List.filled(size, u8(0xff))
  @read_into(pager.file, at, edit buffer)
  buffer
}

fn Tree.page_levels(self, pager: Pager) -> List<Int> {
  var found = List<Int>()
  @each_page(pager.file, (_, level) => found.push(level))
  found
}

test "a write across two subtrees takes one path of pages in each" {
  var pager = empty_pager()
  levels = each(1..=max_levels)
  boundary = capacity(levels - 1)
  tree = Tree { root: none, levels }.write(edit pager, boundary - 1, [1, 2])

  expect tree.bytes_at(pager, boundary - 2, 4) == [0, 1, 2, 0]
  expect tree.bytes_at(pager, capacity(levels) - 2, 2) == [0, 0]
  expect tree.page_levels(pager).size == 1 + 2 * levels
  expect pager.space.used.count() == 1 + 2 * levels
}

test "writing zeros over the only data releases the whole index" {
  var pager = empty_pager()
  tree = Tree { root: none, levels: 3 }.write(edit pager, 5_000_000, [1])
  expect tree.page_levels(pager) == [3, 2, 1, 0]

  expect tree.write(edit pager, 5_000_000, [0]).root is none
  expect pager.space.used.is_empty()
}

test "a slot that leads to a header or beyond any file is reported" {
  var contents = List.filled(page_size, u8(0))
  contents.store_le64(0, each(1, u64.max_value()))
  expect get_slot(contents, 0) fails Damaged { .. }
}
