import system { FakeDisk }

with Fs, Disk, FileInfo, FileControl = FakeDisk.new()

test "a page is loaded only if it's the one that the link was made for" {
  file = io.open_to_write("store")
  contents = List.filled(page_size, u8(7))
  link = Link.to(2, contents)
  expect load(file, link) fails Damaged { problem: "page 2 is past the end of the file" }

  file.write_at(2 * page_size, contents)
  expect load(file, link) == contents

  file.write_at(2 * page_size + each(0, page_size - 1), [8])
  expect load(file, link) fails Damaged { problem: "page 2 doesn't match its checksum" }
}
