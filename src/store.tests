import bitset { BitSet }
import system { FakeDisk }
import ./audit
import ./page { Link, Unreadable, header_pages, page_size }
import ./reader { Reader }

with Fs, Disk, FileInfo, FileControl = FakeDisk.new()

fn store_with_vase() -> Store {
  initialize("store")
  var store = Store.open("store")
  store.create("vase")
  store.write("vase", 0, "Duke")
  store.commit()
  store
}

fn Store.text_of(edit self, item: Item) -> Text {
  @dossier(item).read_all(@pager.file).utf8_lossy()
}

fn committed_text_of(item: Item) -> Text {
  var reader = Reader.open("store")
  reader.dossier(item).read_all(reader.file).utf8_lossy()
}

test "a writer sees its own changes, and they vanish unless it commits" {
  var store = store_with_vase()
  store.write("vase", 0, "Earl")
  store.create("urn")
  expect store.text_of("vase") == "Earl"
  _ = take store

  expect committed_text_of("vase") == "Duke"
  expect committed_text_of("urn") fails Refusal.missing("urn")
}

test "a dossier that's deleted and made again has none of its old contents" {
  var store = store_with_vase()
  store.delete("vase")
  if each(true, false) { store.commit() }

  store.create("vase")
  store.write("vase", 3, "!")
  expect store.text_of("vase") == "\0\0\0!"
}

test "a refusal changes nothing, and the writer can go on" {
  var store = store_with_vase()
  expect store.create("vase") fails Refusal.exists("vase")
  expect store.write("urn", 0, "") fails Refusal.missing("urn")
  expect store.delete("urn") fails Refusal.missing("urn")
  expect store.rename("urn", "vase", replace: true) fails Refusal.missing("urn")
  expect store.rename("vase", "vase", replace: true) fails Refusal.replaces_itself("vase")
  expect store.shorten("vase", 5) fails Refusal.would_grow("vase", 4)
  expect store.extend("vase", 3) fails Refusal.would_shrink("vase", 4)
  expect store.write("vase", Int.max_value(), "x") fails Refusal.too_long

  store.commit()
  expect store.text_of("vase") == "Duke"
}

test "a write that fills the disk ends the writer, and spoils nothing" {
  var store = store_with_vase()
  size = io.read("store").size
  Fs.free_bytes = 10_000
  expect store.write("vase", 0, "x".repeat(50_000)) fails io.Error { reason: :full, .. }
  expect store.is_half_changed and io.read("store").size == size
  _ = take store

  expect Store.open("store").text_of("vase") == "Duke"
  expect io.read("store").size == size
}

test "a deletion that finds the disk full leaves the store whole" {
  initialize("store")
  var store = Store.open("store")
  for item in ["urn", "vase"] { store.create(item) }
  store.write("vase", 0, "Duke")
  store.commit()

  // No page is free, and the catalog that's left needs one.
  Fs.free_bytes = 0
  store.delete("vase")
  expect store.commit() fails io.Error { reason: :full, .. }
  _ = take store

  expect committed_text_of("vase") == "Duke"
  expect audit.check_store("store").dossiers == 2
}

test "a store can be read on a disk that can't be synced, but not past a sync that fails" {
  _ = store_with_vase()
  Disk.sync_yielding.answer_next(:failed(each(:read_only, :invalid, :unsupported)))
  expect committed_text_of("vase") == "Duke"

  Fs.failing_syncs = 1
  expect committed_text_of("vase") fails io.Error { .. }
}

test "a header whose record can't be read is reported, and the file keeps its pages" {
  _ = store_with_vase()
  header.publish(io.open_to_write("store"), [0xff, 0xff, 0xff])
  pages = copy io.read("store")[header_pages * page_size..]
  expect Store.open("store") fails Damaged { problem: "its header can't be read" }
  expect io.read("store")[header_pages * page_size..] == pages
}

// These commit the mistakes that a faulty engine would make.
test "an audit finds a page that's free too early" {
  var store = store_with_vase()
  vase = store.dossier("vase")
  store.pager.release(vase.first_page)
  expect audit_after_commit(store) fails Damaged { problem: "a page in use is marked as free" }
}

test "an audit finds a page that has leaked" {
  var store = store_with_vase()
  store.catalog.remove(store.pager.file, "vase")
  expect audit_after_commit(store) fails Damaged { problem: "an unused page isn't free" }
}

test "an audit finds a page that two dossiers share" {
  var store = store_with_vase()
  vase = store.dossier("vase")
  store.catalog.put(store.pager.file, "urn", vase)
  expect audit_after_commit(store) fails Damaged { problem: "page 2 has two owners" }
}

test "an audit finds a byte that was left past a dossier's end" {
  var store = store_with_vase()

  // Each of these sizes has as many levels of index as the one after it.
  stray_at = each(4, 4095, 4096 + 7, 4096 + (1 << 20) - 1, 4096 + (1 << 20) + 9000, 1 << 61)
  store.write("vase", stray_at, "!")
  whole = store.dossier("vase")
  store.catalog.put(store.pager.file, "vase", Blob { ..whole, size: stray_at })
  expect audit_after_commit(store) fails Damaged {
    problem: "there are stray bytes past the end of vase",
  }
}

test "an audit finds a page that was left past a dossier's end" {
  var store = store_with_vase()
  store.write("vase", 4096 + (1 << 20) + each(4096, 8192, 1 << 20, (1 << 28) - (1 << 20) - 1), "!")
  whole = store.dossier("vase")
  size = 4096 + (1 << 20) + each(1, 4096)
  store.catalog.put(store.pager.file, "vase", Blob { ..whole, size })
  expect audit_after_commit(store) fails Damaged {
    problem: "there are stray bytes past the end of vase",
  }
}

fn audit_after_commit(take store: Store) {
  store.commit()
  _ = take store
  _ = audit.check_store("store")
}

// One page of the page map has the bits for this many pages.
const pages_per_map_page = 8 * page_size

// Has the next commit's pages go past the map's first page, without writing 128 MB to get there.
// It poses as a commit that used all of the free pages up to there, and then releases those.
fn skip_low_pages(edit store: Store) {
  var low = BitSet.new()
  _ = low.add_range(header_pages, pages_per_map_page)
  low.remove_all(store.pager.space.used)

  var taken = copy low
  taken.add_all(store.pager.space.used)
  file = io.open_to_write("store")
  file.resize(max(file.size(), pages_per_map_page * page_size))
  store.pager = Pager.new(file, taken)
  for number in low.list() { store.pager.release(Link { number, checksum: 0 }) }
}

type MapChange = grows | changes_both_pages | shrinks

// Makes changes that do this to the page map, and leaves them for the caller to commit.
fn store_whose_map(change: MapChange) -> Store {
  var store = store_with_vase()
  skip_low_pages(edit store)
  store.create("urn")
  store.write("urn", 4094, "Earl")
  if change is :grows { return store }

  // The second commit brings the catalog and the map back down, and leaves just the urn up there.
  store.commit()
  store.write("vase", 0, "Dame")
  store.commit()
  store.write("vase", 0, "Lady")
  if change is :shrinks { store.delete("urn") } else { store.shorten("urn", 4096) }
  store
}

// The size of the page map, and all that the dossiers hold.
fn summary(view: View) -> (Int, List<(Text, Text)>) {
  texts =
    view.entries().map(((item, dossier)) => { (item, dossier.read_all(view.file).utf8_lossy()) })

  (view.page_map.size, texts)
}

test "a commit is all there or all gone, wherever it fails, when the page map has two pages" {
  set_time_limit(120s)
  run_as_written()  // The tests above try damaged arguments, on far smaller files.
  change = each(MapChange.all)
  var store = store_whose_map(change)
  (old_map_size, old_dossiers) = summary_of_last_commit()
  new_dossiers = summary(store.view()).1
  new_map_size = if change is :shrinks { page_size } else { 2 * page_size }
  expect old_map_size == if change is :grows { page_size } else { 2 * page_size }

  // No commit here makes as many as 14 changes, so the last choice lets it finish.
  after_changes = each(0..=14)
  is_power_cut = each(true, false)
  Disk.garbles_torn_writes = true
  if is_power_cut {
    Disk.power_loss_after = after_changes
  } else {
    Fs.failing_changes = [after_changes]
  }

  var is_done = true
  store.commit() catch e {
    expect e is io.Error(_) or (is_power_cut and e is Unreadable(_))
    is_done = false
  }

  _ = take store
  Fs.failing_changes = []
  if is_power_cut { Disk.restart(each(0, 1, 2 + after_changes)) }
  expect is_done or after_changes < 14

  found = summary(Reader.open("store").view())
  expect found == (new_map_size, new_dossiers)
    or (not is_done and found == (old_map_size, old_dossiers))
  _ = audit.check_store("store")

  // The next writer takes the pages that the map's second page has as free, and spoils no dossier.
  var next = Store.open("store")
  expect summary(next.view()) == found
  skip_low_pages(edit next)
  next.create("wax seal")
  next.write("wax seal", 0, "x".repeat(40_000))
  next.commit()
  expect summary(next.view()).1 == found.1 + [("wax seal", "x".repeat(40_000))]
  _ = take next
  _ = audit.check_store("store")
}

// Summarizes the last commit while a writer has the store.
fn summary_of_last_commit() -> (Int, List<(Text, Text)>) {
  file = io.open("store")
  record = CommitRecord.decode(header.last_record(file))
  catalog = Catalog.load(file, record.catalog)
  summary(View { file, catalog, page_map: record.page_map })
}
