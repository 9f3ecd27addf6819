import system { FakeDisk }
import ./helpers/engine { Damage, empty_pager }

with Fs, Disk, FileInfo, FileControl = FakeDisk.new()

expect is_item_name("1987.12 Vase, Sèvres") and not is_item_name("") and not is_item_name("a\nb")

// The model's histories rely on this to put two dossiers in one bucket.
expect bucket_of("vase") == bucket_of("bowl54")

fn item_name(n: Int) -> Item { "accession {n.zero_pad(4)}" }

test "many items are found and listed in order, before and after a save" {
  var pager = empty_pager()
  var catalog = Catalog.load(pager.file, Blob {})
  for n in reverse 0..600 { catalog.put(pager.file, item_name(n), Blob { size: n }) }

  if each(true, false) {
    catalog.save(edit pager)
    catalog = Catalog.load(pager.file, catalog.blob)
  }

  for n in 0..600 {
    expect catalog.find(pager.file, item_name(n)) == Blob { size: n }
  }

  expect catalog.find(pager.file, item_name(600)) is none
  expect catalog.entries(pager.file).map(entry => Int(entry.1.size)) == List.filled_by(600, n => n)
}

test "a name may be longer than a page, and removing it gives every page back" {
  var pager = empty_pager()
  var catalog = Catalog.load(pager.file, Blob {})
  name: Item = "x".repeat(10_000)
  catalog.put(pager.file, name, Blob {})
  catalog.save(edit pager)
  expect catalog.find(pager.file, name) == Blob {}

  catalog.remove(pager.file, name)
  expect catalog.entries(pager.file).is_empty()

  catalog.save(edit pager)
  expect pager.space.used.is_empty()
}

test "a bucket that has been searched stays in memory, but a listing reads it again" {
  var pager = empty_pager()
  var catalog = Catalog.load(pager.file, Blob {})
  catalog.put(pager.file, "vase", Blob { size: 4 })
  catalog.save(edit pager)
  expect catalog.find(pager.file, "vase") == Blob { size: 4 }

  Damage.flipped_byte.apply_to_page((try catalog.own_blobs()[0].first_page).number)
  expect catalog.find(pager.file, "vase") == Blob { size: 4 }
  expect catalog.entries(pager.file) fails Damaged { .. }
}

test "a directory or a bucket that isn't one is reported" {
  var pager = empty_pager(), garbage = Blob {}
  garbage.write(edit pager, 0, [0xff, 0xff, 0xff])
  expect Catalog.load(pager.file, garbage) fails Damaged { .. }

  var catalog = Catalog.load(pager.file, Blob {})
  catalog.directory.buckets[bucket_of("vase")] = garbage
  expect catalog.find(pager.file, "vase") fails Damaged { .. }
}
