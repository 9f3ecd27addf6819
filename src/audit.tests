import system { FakeDisk }
import ./helpers/engine { Damage }
import ./store { Store }

with Fs, Disk, FileInfo, FileControl = FakeDisk.new()

const scan = "scan".repeat(2000)

fn make_vase_and_free_pages() {
  store.initialize("store")
  var writer = Store.open("store")
  for item in ["deleted", "vase"] {
    writer.create(item)
    writer.write(item, 0, scan)
  }

  writer.commit()
  writer.delete("deleted")
  writer.commit()
}

test "every page of the file is accounted for" {
  make_vase_and_free_pages()
  pages = PageCounts { data_pages: 2, index_pages: 1 }
  expect check_store("store") == Report { dossiers: 1, pages, bookkeeping_pages: 5, free_pages: 6 }
}

fn read_vase() -> List<u8> {
  var reader = Reader.open("store")
  reader.dossier("vase").read_all(reader.file)
}

fn expect_right_contents() {
  items = Reader.open("store").view().entries().map(entry => entry.0)
  expect not items.has("deleted")
  contents = read_vase()
  expect contents == scan.bytes
}

type Finding = sound | vase_damaged | store_damaged

fn finding() -> Finding {
  _ = check_store("store") catch e {
    match e {
      Damaged(_) => return :store_damaged
      FlawsFound(found) if found.findings.lines() == ["the dossier for vase is damaged"] =>
        return :vase_damaged
      else => fail e
    }
  }

  :sound
}

test "damage to any page is reported, or else does no harm" {
  make_vase_and_free_pages()
  intact = io.read("store")
  var findings = List<Finding>()
  for at in 0..intact.size by page_size {
    Fs.files["store"] = intact
    io.open_to_write("store").write_at(at + 20, [~intact[at + 20]])
    findings.push(finding())

    expect_right_contents() catch Damaged(_) { expect finding() != :sound }
  }

  // These are the vase's three pages, the catalog's two and the page map. A header has a spare.
  expect findings.count(found => found is :vase_damaged) == 3
  expect findings.count(found => found is :store_damaged) == 3
}

// A writer copies pages and gives them new checksums, so it could hide their damage for good.
test "a writer never passes damage off as good bytes" {
  make_vase_and_free_pages()
  page_count = 14
  expect io.read("store").size == page_count * page_size
  each(Damage.all).apply_to_page(each(0..page_count))

  var expected = copy scan.bytes
  {
    var writer = Store.open("store")
    writer.write("vase", 1, "!")
    writer.shorten("vase", 5000)
    writer.extend("vase", 6000)
    writer.commit()
    expected = concat(["s!", scan[2..5000], List.filled(1000, u8(0))])
  } catch Damaged(_) {
    expect finding() != :sound
  }

  contents = read_vase() catch Damaged(_) {
    expect finding() != :sound
    return
  }

  expect contents == expected
}

test "an empty store that has lost its second page is reported" {
  store.initialize("store")
  io.open_to_write("store").resize(page_size)
  expect check_store("store") fails Damaged { problem: "the file has been cut short" }
}

test "wherever a file is cut, a check passes just if the pages in use are all still there" {
  if each(true, false) { make_vase_and_free_pages() } else { store.initialize("store") }
  file = io.open_to_write("store")
  marked = PageMap.load(file, Reader.open("store").view().page_map).used_pages(file)
  needed = max(header_pages, (marked.last() else 0) + 1) * page_size

  size = each(0..=file.size() / page_size) * page_size + each(0, 1, page_size - 1)
  file.resize(size)
  if size < needed {
    expect check_store("store") fails Damaged { .. }
  } else {
    expect check_store("store").free_pages >= 0
  }
}
