import system { FakeDisk }
import ./audit

with Fs, Disk, FileInfo, FileControl = FakeDisk.new()

fn store_with_vase() -> Store {
  initialize("store")
  var store = Store.open("store")
  store.create("vase")
  store.write("vase", 0, "Duke")
  store.commit()
  store
}

fn View.text_of(self, item: Item) -> Text { @dossier(item).read_all(@file).utf8_lossy() }

test "a writer sees its own changes, and they vanish unless it commits" {
  var store = store_with_vase()
  store.write("vase", 0, "Earl")
  store.create("urn")
  expect store.view().text_of("vase") == "Earl"
  _ = take store

  inspect("store", view => {
    expect view.text_of("vase") == "Duke"
    expect view.dossier("urn") fails Refusal.missing("urn")
  })
}

test "a dossier that's deleted and made again has none of its old contents" {
  var store = store_with_vase()
  store.delete("vase")
  if each(true, false) { store.commit() }

  store.create("vase")
  store.write("vase", 3, "!")
  expect store.view().text_of("vase") == "\0\0\0!"
}

test "a refusal changes nothing, and the writer can go on" {
  var store = store_with_vase()
  expect store.create("vase") fails Refusal.exists("vase")
  expect store.write("urn", 0, "") fails Refusal.missing("urn")
  expect store.delete("urn") fails Refusal.missing("urn")
  expect store.shorten("vase", 5) fails Refusal.would_grow("vase", 4)
  expect store.extend("vase", 3) fails Refusal.would_shrink("vase", 4)
  expect store.write("vase", Int.max_value(), "x") fails Refusal.too_long

  store.commit()
  expect store.view().text_of("vase") == "Duke"
}

test "a write that fills the disk ends the writer, and spoils nothing" {
  var store = store_with_vase()
  size = io.read("store").size
  Fs.free_bytes = 10_000
  expect store.write("vase", 0, "x".repeat(50_000)) fails io.Error { reason: :full, .. }
  expect store.is_half_changed and io.read("store").size == size
  _ = take store

  expect Store.open("store").view().text_of("vase") == "Duke"
  expect io.read("store").size == size
}

// These commit the mistakes that a faulty engine would make.
test "an audit finds a page that's free too early" {
  var store = store_with_vase()
  store.pager.release(store.view().dossier("vase").first_page)
  expect audit_after_commit(store) fails Damaged { problem: "a page in use is marked as free" }
}

test "an audit finds a page that has leaked" {
  var store = store_with_vase()
  store.catalog.remove(store.pager.file, "vase")
  expect audit_after_commit(store) fails Damaged { problem: "an unused page isn't free" }
}

test "an audit finds a page that two dossiers share" {
  var store = store_with_vase()
  store.catalog.put(store.pager.file, "urn", store.view().dossier("vase"))
  expect audit_after_commit(store) fails Damaged { problem: "page 2 has two owners" }
}

test "an audit finds a byte that was left past a dossier's end" {
  var store = store_with_vase()

  // Each of these sizes has as many levels of index as the one after it.
  stray_at = each(4, 4095, 4096 + 7, 4096 + (1 << 20) - 1, 4096 + (1 << 20) + 9000, 1 << 61)
  store.write("vase", stray_at, "!")
  whole = store.view().dossier("vase")
  store.catalog.put(store.pager.file, "vase", Blob { ..whole, size: stray_at })
  expect audit_after_commit(store) fails Damaged {
    problem: "there are stray bytes past the end of vase",
  }
}

test "an audit finds a page that was left past a dossier's end" {
  var store = store_with_vase()
  store.write("vase", 4096 + (1 << 20) + each(4096, 8192, 1 << 20, (1 << 28) - (1 << 20) - 1), "!")
  whole = store.view().dossier("vase")
  size = 4096 + (1 << 20) + each(1, 4096)
  store.catalog.put(store.pager.file, "vase", Blob { ..whole, size })
  expect audit_after_commit(store) fails Damaged {
    problem: "there are stray bytes past the end of vase",
  }
}

fn audit_after_commit(take store: Store) {
  store.commit()
  _ = take store
  _ = audit.check_store("store")
}
