import system { FakeDisk }
import ./store { Store }

with Fs, Disk, FileInfo, FileControl = FakeDisk.new()

const scan = "scan".repeat(2000)

fn make_store() {
  store.initialize("store")
  var writer = Store.open("store")
  for item in ["deleted", "vase"] {
    writer.create(item)
    writer.write(item, 0, scan)
  }

  writer.commit()
  writer.delete("deleted")
  writer.commit()
}

test "every page of the file is accounted for" {
  make_store()
  pages = PageCounts { data_pages: 2, index_pages: 1 }
  expect check_store("store") == Report { dossiers: 1, pages, bookkeeping_pages: 5, free_pages: 6 }
}

fn expect_right_contents() {
  deleted = store.inspect("store", view => view.catalog.find(view.file, "deleted"))
  expect deleted is none
  contents = store.inspect("store", view => view.dossier("vase").read_all(view.file))
  expect contents == scan.bytes
}

test "damage to any page is reported, or else does no harm" {
  make_store()
  intact = io.read("store")
  var reports = 0
  for at in 0..intact.size by page_size {
    Fs.files["store"] = intact
    io.open_to_write("store").write_at(at + 20, [~intact[at + 20]])
    _ = check_store("store") catch Damaged(_) { reports += 1 }

    expect_right_contents() catch Damaged(_) { expect check_store("store") fails Damaged { .. } }
  }

  // These are the vase's three pages, the catalog's two and the page map. A header has a spare.
  expect reports == 6
}
