import system { FakeDisk }
import ./helpers/engine { empty_pager }
import ./page { Link }

with Fs, Disk, FileInfo, FileControl = FakeDisk.new()

fn save_and_compare(edit map: PageMap, edit pager: Pager) {
  map.save(edit pager)
  pager.commit([])
  expect PageMap.load(pager.file, map.blob).used_pages(pager.file).list() == pager.space.used.list()
}

test "the map reads back as the pages in use, and an empty one takes none" {
  var pager = empty_pager()
  var map = PageMap.load(pager.file, Blob {})
  links = List.filled_by(70, _ => pager.store(List.filled(page_size, u8(1))))
  for link in links {
    save_and_compare(edit map, edit pager)
    pager.release(link)
  }

  save_and_compare(edit map, edit pager)
  expect pager.space.used.is_empty()
}

test "a map that isn't whole pages is reported" {
  expect PageMap.load(empty_pager().file, Blob { size: 8 }) fails Damaged { .. }
}
