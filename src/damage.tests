// Damages random pages of random dossiers, and then deletes the dossiers in a random order.
import bitset { BitSet }
import io
import random
import system { FakeDisk }
import ./audit
import ./flaws { FlawsFound }
import ./helpers/engine { Damage }
import ./page { page_size }
import ./page_map { PageMap }
import ./reader { View }
import ./store { Store }

with Fs, Disk, FileInfo, FileControl = FakeDisk.new()

// What was known of a dossier before it was damaged, and what the damage did.
data Known {
  pages: BitSet = BitSet.new(),
  damaged: BitSet = BitSet.new(),
  hidden: BitSet = BitSet.new(),  // the pages below a damaged index page
}

// These give a dossier from no index to seven levels, some with several pages to a level.
const offsets = [0, 4000, 9000, 1 << 20, 3 << 20, 1 << 30, 3 << 30, 1 << 62]

fn add_dossier(edit writer: Store, edit rng: random.Rng, item: Str) {
  writer.create(item)
  for _ in 0..rng.below(4) {
    scan = List.filled_by(1 + rng.below(6000), _ => u8(1 + rng.below(255)))
    writer.write(item, offsets[rng.below(offsets.size)], scan)
  }
}

// Chooses about this many in a hundred of a dossier's pages to be damaged.
fn survey(edit writer: Store, edit rng: random.Rng, item: Str, percent: Int) -> Known {
  var known = Known {}, hidden_below = 0
  writer.dossier(item).each_page(writer.file(), (link, level) => {
    known.pages.add(link.number)

    // A page comes just before those that are below it. The first page is below none.
    if level < hidden_below { known.hidden.add(link.number) } else { hidden_below = 0 }
    if rng.below(100) < percent {
      known.damaged.add(link.number)
      hidden_below = max(hidden_below, level)
    }
  })

  known
}

fn make_damaged_store(edit rng: random.Rng) -> Map<Text, Known> {
  store.initialize("store")
  var writer = Store.open("store"), dossiers = Map<Text, Known>()
  for item in ["vase", "bowl54", "an urn", "clock", "Sèvres"] {
    add_dossier(edit writer, edit rng, item)
    dossiers[item] = survey(edit writer, edit rng, item, [0, 10, 40, 100][rng.below(4)])
  }

  writer.commit()
  kinds = Damage.all.filter(damage => damage is not :cut_off)
  for _, known in dossiers {
    for number in known.damaged.list() { kinds[rng.below(kinds.size)].apply_to_page(number) }
  }

  dossiers
}

// The pages that the last commit has in use, apart from those of its catalog and page map.
fn pages_for_dossiers(view: View) -> BitSet {
  var used = PageMap.load(view.file, view.page_map).used_pages(view.file)
  for blob in view.bookkeeping() {
    pages = blob.page_numbers(view.file)
    expect used.has_all(pages)
    used.remove_all(pages)
  }

  used
}

fn contents_of(pages: BitSet) -> List<List<u8>> {
  file = io.open("store")
  pages.list().map(number => file.read_exact(number * page_size, page_size) else [])
}

fn expect_check_to_name_damaged(dossiers: Map<Text, Known>) {
  items = dossiers.keys().filter(item => not dossiers[item].damaged.is_empty()).sorted()
  report = audit.check_store("store") catch FlawsFound(FlawsFound { findings, later_failure }) {
    expect not items.is_empty() and findings.dossiers.keys().sorted() == items
    expect findings.dossiers.all((_, flaw) => flaw is :damaged(_))
    expect not findings.is_catalog_damaged and later_failure is none
    return
  }

  expect items.is_empty() and report.dossiers == dossiers.size
}

test "damaged dossiers are deleted in any order, and free their own pages and no others" {
  var rng = random.new(each(0..100))
  var dossiers = make_damaged_store(edit rng), serial = 0
  expect_check_to_name_damaged(dossiers)
  while not dossiers.is_empty() {
    var writer = Store.open("store"), left = copy dossiers
    var must_be_freed = BitSet.new(), must_be_kept = BitSet.new()

    // Some changes to other dossiers are pending at each deletion.
    var added = List<Text>()
    for _ in 0..min(1 + rng.below(3), left.size) {
      serial += 1
      if rng.below(3) == 0 {
        added.push("scan {serial}")
        add_dossier(edit writer, edit rng, "scan {serial}")
      }

      item = left.keys()[rng.below(left.size)]
      writer.delete(item)
      known = try left.swap_remove(item)
      must_be_freed.add_all(known.pages)
      must_be_freed.remove_all(known.hidden)
    }

    if rng.below(4) == 0 {
      writer.roll_back()
      left = dossiers
      added.clear()
      must_be_freed.clear()
    }

    for _, known in left { must_be_kept.add_all(known.pages) }
    kept = contents_of(must_be_kept)
    writer.commit()

    // A large dossier takes every page that's free.
    used = pages_for_dossiers(writer.view())
    writer.create("filler")
    writer.write("filler", 0, "x".repeat(io.read("store").size))
    writer.roll_back()
    expect contents_of(must_be_kept) == kept

    for item in added {
      left[item] = survey(edit writer, edit rng, item, 0)
      must_be_kept.add_all(left[item].pages)
    }

    view = writer.view()
    expect view.entries().map(entry => entry.0) == left.keys().sorted()
    expect used.has_all(must_be_kept) and not used.has_any(must_be_freed)
    if left.all((_, known) => known.hidden.is_empty()) { expect must_be_kept.has_all(used) }

    _ = take writer
    expect_check_to_name_damaged(left)
    dossiers = left
  }
}

test "wherever a cut falls among the dossiers' pages, deleting those that it hurt mends the store" {
  store.initialize("store")
  var writer = Store.open("store"), rng = random.new(0)
  items: List<Text> = ["urn", "vase", "clock"]
  for item in ["spacer"] + items {
    writer.create(item)
    writer.write(item, 0, "x".repeat(if item == "spacer" { 40_000 } else { 9000 }))
  }

  // The catalog and the page map move down into the spacer's pages.
  writer.commit()
  writer.delete("spacer")
  writer.commit()
  for item in items { writer.extend(item, 9001) }
  writer.commit()

  var dossiers = Map.of(items, item => (item, survey(edit writer, edit rng, item, 0)))
  _ = take writer
  (urn_first, pages_each) = (13, 4)  // The dossiers' pages lie in a row from the urn's first.
  cut = urn_first + each(0..items.size * pages_each)
  Damage.cut_off.apply_to_page(cut)
  for item in items {
    for number in dossiers[item].pages.iter_from(cut).list() { dossiers[item].damaged.add(number) }
  }

  for item in if each(true, false) { items } else { items.reversed() } {
    expect_check_to_name_damaged(dossiers)
    if dossiers[item].damaged.is_empty() { continue }

    var next = Store.open("store")
    next.delete(item)
    next.commit()
    _ = dossiers.swap_remove(item)
  }

  expect dossiers.size == (cut - urn_first) / pages_each
  expect audit.check_store("store").dossiers == dossiers.size
}

test "a damaged dossier is deleted even if another part of the catalog can't be read" {
  store.initialize("store")
  var writer = Store.open("store")
  for item in ["urn", "vase"] {
    writer.create(item)
    writer.write(item, 4090, "across two pages")
  }

  writer.commit()
  vase = writer.dossier("vase").page_numbers(writer.file())
  urn_index = try writer.dossier("urn").overflow_root
  vase_bucket = try writer.view().catalog.own_blobs()[1].first_page
  for link in [urn_index, vase_bucket] { Damage.flipped_byte.apply_to_page(link.number) }

  // That writer has the vase's bucket in memory.
  _ = take writer
  writer = Store.open("store")
  expect writer.dossier("vase") fails page.Damaged { .. }

  writer.delete("urn")
  writer.commit()
  expect pages_for_dossiers(writer.view()).has_all(vase)
  expect writer.dossier("vase") fails page.Damaged { .. }
}
