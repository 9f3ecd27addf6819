import system { FakeDisk }
import ./helpers/engine { empty_pager }

with Fs, Disk, FileInfo, FileControl = FakeDisk.new()

fn Blob.page_levels(self, pager: Pager) -> List<Int> {
  var found = List<Int>()
  @each_page(pager.file, (_, level) => found.push(level))
  found
}

expect [0, 4096, 4097, 4096 + (1 << 20), 4097 + (1 << 20), Int.max_value()].map(n => levels_for(n))
  == [0, 0, 1, 1, 2, 7]

test "a blob spills only when its first page is full" {
  var pager = empty_pager(), blob = Blob {}
  blob.write(edit pager, 0, "a".repeat(page_size))
  expect blob.page_levels(pager) == [0]

  blob.write(edit pager, page_size - 1, "bc")
  expect blob.page_levels(pager) == [0, 1, 0]
  expect blob.read(pager.file, page_size - 2, 3) == "abc".bytes
}

test "earlier bytes stay in place as the index gains levels" {
  var pager = empty_pager(), blob = Blob {}
  offsets = [0, 1 << 13, 1 << 21, 1 << 29, 1 << 45, Int.max_value() - 1]
  for n, at in offsets { blob.write(edit pager, at, [u8(n + 1)]) }

  expect blob.size == Int.max_value()
  for n, at in offsets { expect blob.read(pager.file, at, 1) == [u8(n + 1)] }
  expect blob.page_levels(pager).count(level => level == 0) == offsets.size
}

test "an extension reads as zeros and takes no pages" {
  var pager = empty_pager(), blob = Blob {}
  blob.write(edit pager, 0, [1])
  blob.extend(edit pager, 1 << 40)

  expect blob.read(pager.file, 1, 2 * page_size).all(byte => byte == 0)
  expect pager.space.used.count() == 1
}

test "what was cut off doesn't come back, wherever the cut falls" {
  var pager = empty_pager(), blob = Blob {}
  size = 4 * page_size
  blob.write(edit pager, 0, List.filled(size, u8(9)))

  kept = each(0..4) * page_size + each(0, 1, page_size - 1)
  blob.shorten(edit pager, kept)
  expect blob.page_levels(pager).count(level => level == 0) == kept.ceil_div(page_size)

  if each(true, false) { blob.extend(edit pager, size) } else { blob.write(edit pager, size, [1]) }
  expect blob.read(pager.file, 0, size)
    == List.filled(kept, u8(9)) + List.filled(size - kept, u8(0))
}

test "a page that's reused shows nothing of its last owner" {
  var pager = empty_pager(), deleted = Blob {}, fresh = Blob {}
  deleted.write(edit pager, 0, List.filled(page_size, u8(9)))
  number = try deleted.first_page?.number
  deleted.shorten(edit pager, 0)

  fresh.write(edit pager, 100, [1])
  fresh.extend(edit pager, page_size)
  expect fresh.first_page?.number == number
  expect fresh.read(pager.file, 0, page_size).filter(byte => byte != 0) == [1]
}

test "the index loses its levels as the blob shrinks" {
  var pager = empty_pager(), blob = Blob {}
  blob.write(edit pager, page_size, [1])
  blob.write(edit pager, Int.max_value() - 1, [2])

  blob.shorten(edit pager, page_size + 1)
  expect blob.page_levels(pager) == [1, 0] and pager.space.used.count() == 2
  expect blob.read(pager.file, page_size, 1) == [1]

  blob.shorten(edit pager, page_size)
  expect blob == Blob { size: page_size } and pager.space.used.is_empty()
}

test "a copy in another file has the same bytes and holes, at every level of index" {
  var source = empty_pager(), pager = empty_pager("other"), blob = Blob {}
  offsets = [0, 1 << 13, 1 << 21, 1 << 29, 1 << 37, 1 << 45, 1 << 53, Int.max_value() - 1]
  written = offsets[each(0, 1)..each(1..=offsets.size)]
  for n, at in written { blob.write(edit source, at, [u8(n + 1)]) }

  copied = blob.copy_to(source.file, edit pager)
  expect copied.size == blob.size and copied.page_levels(pager) == blob.page_levels(source)
  expect pager.space.used.count() == blob.page_levels(source).size
  for n, at in written { expect copied.read(pager.file, at, 1) == [u8(n + 1)] }
}

test "a copy leaves out any stray bytes past the end" {
  var source = empty_pager(), pager = empty_pager("other"), blob = Blob {}
  blob.write(edit source, 0, "x".repeat(4 * page_size))
  blob.size = each(0, 1, page_size, page_size + 1, 2 * page_size, 3 * page_size - 1)

  copied = blob.copy_to(source.file, edit pager)
  expect copied.read_all(pager.file) == "x".repeat(blob.size).bytes
  expect not copied.has_anything_past_end(pager.file)
}
