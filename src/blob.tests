import system { FakeDisk }
import ./helpers { empty_pager }

with Fs, Disk, FileInfo, FileControl = FakeDisk.new()

fn Blob.page_levels(self, pager: Pager) -> List<Int> {
  var found = List<Int>()
  @each_page(pager.file, (_, level) => found.push(level))
  found
}

expect [0, 4096, 4097, 4096 + (1 << 20), 4097 + (1 << 20), Int.max_value()].map(n => levels_for(n))
  == [0, 0, 1, 1, 2, 7]

test "a blob spills only when its first page is full" {
  var pager = empty_pager(), blob = Blob {}
  blob.write(edit pager, 0, "a".repeat(page_size))
  expect blob.page_levels(pager) == [0]

  blob.write(edit pager, page_size - 1, "bc")
  expect blob.page_levels(pager) == [0, 1, 0]
  expect blob.read(pager.file, page_size - 2, 3) == "abc".bytes
}

test "earlier bytes stay in place as the index gains levels" {
  var pager = empty_pager(), blob = Blob {}
  offsets = [0, 1 << 13, 1 << 21, 1 << 29, 1 << 45, Int.max_value() - 1]
  for n, at in offsets { blob.write(edit pager, at, [u8(n + 1)]) }

  expect blob.size == Int.max_value()
  for n, at in offsets { expect blob.read(pager.file, at, 1) == [u8(n + 1)] }
  expect blob.page_levels(pager).count(level => level == 0) == offsets.size
}

test "an extension reads as zeros and takes no pages" {
  var pager = empty_pager(), blob = Blob {}
  blob.write(edit pager, 0, [1])
  blob.extend(edit pager, 1 << 40)

  expect blob.read(pager.file, 1, 2 * page_size).all(byte => byte == 0)
  expect pager.space.used.count() == 1
}
