import system { FakeDisk }
import ./helpers/engine { empty_pager }

with Fs, Disk, FileInfo, FileControl = FakeDisk.new()

fn page_of(byte: u8) -> List<u8> { List.filled(page_size, byte) }

test "a committed page keeps its contents until the next commit" {
  var pager = empty_pager()
  first = try pager.store(page_of(1))
  pager.commit([])

  second = try pager.rewrite(first, page_of(2))
  expect page.load(pager.file, first) == page_of(1)
  expect page.load(pager.file, second) == page_of(2)

  pager.commit([])
  expect pager.store(page_of(3))?.number == first.number
}

test "a page of zeros takes no room" {
  var pager = empty_pager()
  expect pager.store(page_of(0)) is none
  expect pager.file.size() == header_pages * page_size
}

test "pages after the last committed one are cut off" {
  var pager = empty_pager()
  for _ in 0..3 { _ = pager.store(page_of(1)) }
  expect Pager.new(io.open_to_write("store"), BitSet.of([3])).file.size() == 4 * page_size
  expect Pager.new(io.open_to_write("store"), BitSet.of([4])).is_cut_short()
}

test "releasing a page twice is reported" {
  var pager = empty_pager()
  link = pager.store(page_of(1))
  pager.release(link)
  expect pager.release(link) fails Damaged { .. }
}
