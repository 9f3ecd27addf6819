// The writer, which changes a store's dossiers and commits them. A store has one writer or any
// number of readers at a time, and the others wait for their turn. reader.stet has the readers.
import bytes
import io
import ./blob { Blob }
import ./catalog { Catalog, Item }
import ./errors { Moved, Refusal, SourceDamaged }
import ./header
import ./index { Offset }
import ./last_commit { CommitRecord }
import ./page { Damaged }
import ./page_contents { Pages }
import ./page_map { PageMap, marks }
import ./pager { Pager }
import ./reader { View }

// Makes an empty store, unless something has that name already.
pub fn initialize(path: Path) { header.create_file(path, bytes.encode(CommitRecord {})) }

// A writer. Dropping it discards the changes since its last commit.
pub type Store {
  pager: Pager,
  catalog: Catalog,
  page_map: PageMap,
  was_cut_short: Bool,  // when it was opened, so that a whole file needn't be measured again

  // A change or a commit that fails partway leaves this set. The pages may then disagree with the
  // catalog, so the store has to be dropped and opened again.
  pub readonly is_half_changed: Bool = false,
}
  claim every method except [commit] { identical(@page_map, old @page_map) }

  // A commit that failed may still be on the disk, so from then on no page is written or cut off.
  // `change` is private, and it's covered as a part of each method that calls it.
  claim every method except [change] {
    if old @is_half_changed {
      @is_half_changed and io.File.write_at never called and io.File.resize never called
    }
  }

// This also recovers from a crash, if there was one.
pub fn Store.open(path: Path) -> Store {
  // Pages are cut off or reused only under the lock, and once no older header leads to them.
  claim before header.recover(_) { io.File.lock(shared: false) returned _ }
  claim before Pager.new(_, _) { header.recover returned _ }
  claim if succeeds { io.File.sync called }

  // The pages that count as committed are just those that the last commit's page map marks.
  claim before Pager.new(_, committed) {
    last header.recover returned saved
      and bytes.try_decode<CommitRecord>(saved) is some(record)
      and every pages: Pages {
        if pages.agree() {
          every n: Int { committed.has(n) == marks(record.page_map, pages, n) }
        }
      }
  }

  claim if succeeds {
    any Pager.new(_, committed) returned _ {
      every n: Int {
        result.pager.space.committed.has(n) == committed.has(n)
          and result.pager.space.used.has(n) == committed.has(n)
      }
    }
  }

  claim every pages: Pages {
    if succeeds and pages.agree() { result.page_map.is_current(pages) }
  }

  file = io.open_to_write(path, create: false)
  file.lock()

  // Whoever made the file may have been killed before its name was synced.
  io.sync_parent(path)

  // A sync says `missing` if the file lost its last name while we waited for the lock.
  saved = header.recover(file) catch io.Error { reason: :missing, .. } { fail Moved {} }
  record = CommitRecord.decode(saved)
  catalog = Catalog.load(file, record.catalog)
  page_map = PageMap.load(file, record.page_map)
  committed = page_map.used_pages(file)
  pager = Pager.new(file, committed)
  was_cut_short = pager.is_cut_short()
  Store { pager, catalog, page_map, was_cut_short }
}

// Starts a store in a file that nobody else has. It has no header until its first commit.
pub fn Store.in_empty_file(take file: io.File) -> Store {
  // It neither writes nor cuts, and it never gives a writer for a file that has anything in it.
  claim never uses files except [files.read]
  claim if succeeds {
    last io.File.size(measured) returned 0 and measured.handle.id() == result.pager.file.handle.id()
  }

  catalog = Catalog.load(file, Blob {})
  page_map = PageMap.load(file, Blob {})
  Store { pager: Pager.in_empty_file(file), catalog, page_map, was_cut_short: false }
}

pub fn Store.view(self) -> View {
  require not @is_half_changed

  @view_during_change()
}

// Only for a change that knows its catalog to agree with the pages, though it hasn't ended yet.
fn Store.view_during_change(self) -> View {
  View { file: @pager.file, catalog: @catalog, page_map: @page_map.blob }
}

pub fn Store.has(edit self, item: Item) -> Bool {
  require not @is_half_changed

  @catalog.find(@pager.file, item) is not none
}

pub fn Store.dossier(edit self, item: Item) -> Blob {
  require not @is_half_changed

  @catalog.dossier(@pager.file, item)
}

// The file to read a dossier's pages from.
pub fn Store.file(self) -> read io.File { @pager.file }

// Whether the writer's file is this one, whatever it's called by now.
pub fn Store.is_file(self, other: io.Stat) -> Bool { @pager.file.stat().is_same_file(other) }

// Whether the system has said that the writer's file is this one, or that it isn't.
pub spec fn Store.was_found_to_be(self, other: io.Stat) -> Bool {
  any io.File.stat(opened) returned own {
    opened.handle.id() == @pager.file.handle.id() and own.is_same_file(other)
  }
}

pub spec fn Store.was_found_not_to_be(self, other: io.Stat) -> Bool {
  any io.File.stat(opened) returned own {
    opened.handle.id() == @pager.file.handle.id() and not own.is_same_file(other)
  }
}

pub fn Store.create(edit self, item: Item) {
  // It never replaces a dossier.
  claim before Catalog.put(_, _, name, dossier) {
    name == item
      and dossier == Blob {}
      and last Catalog.find(_, _, sought) returned none
      and sought == item
  }

  claim if succeeds { Catalog.put returned _ }

  if @has(item) { fail Refusal.exists(item) }
  @catalog.put(@pager.file, item, Blob {})
}

// This and the next two change only the named dossier, and file what its operation made of it.
pub fn Store.write(edit self, item: Item, at: Offset, data: [u8]) {
  claim before Catalog.put(_, _, name, _) { name == item }
  claim if succeeds {
    last Catalog.find(_, _, sought) returned some(was)
      and sought == item
      and last Catalog.put(_, _, _, dossier) returned _
      and dossier.size == (if data.is_empty() { was.size } else { max(was.size, at + data.size) })
      and every pages: Pages {
        if pages.agree() {
          dossier.accounts_for(was, @pager, old @pager, pages) and every n: Int {
            dossier.byte_at(pages, n)
              == if at <= n < at + data.size { data[n - at] } else { was.byte_at(pages, n) }
          }
        }
      }
  }

  if data.size > Int.max_value() - at { fail Refusal.too_long }
  current = @dossier(item)
  @change(item, current, (edit dossier, edit pager) => dossier.write(edit pager, at, data))
}

pub fn Store.shorten(edit self, item: Item, size: Offset) {
  claim before Catalog.put(_, _, name, _) { name == item }
  claim if succeeds {
    last Catalog.find(_, _, sought) returned some(was)
      and sought == item
      and last Catalog.put(_, _, _, dossier) returned _
      and dossier.size == size
      and every pages: Pages {
        if pages.agree() {
          dossier.accounts_for(was, @pager, old @pager, pages) and every n: Int {
            dossier.byte_at(pages, n) == if n < size { was.byte_at(pages, n) } else { 0 }
          }
        }
      }
  }

  current = @dossier(item)
  if size > current.size { fail Refusal.would_grow(item, current.size) }
  @change(item, current, (edit dossier, edit pager) => dossier.shorten(edit pager, size))
}

pub fn Store.extend(edit self, item: Item, size: Offset) {
  claim before Catalog.put(_, _, name, _) { name == item }
  claim if succeeds {
    last Catalog.find(_, _, sought) returned some(was)
      and sought == item
      and last Catalog.put(_, _, _, dossier) returned _
      and dossier.size == size
      and every pages: Pages {
        if pages.agree() {
          dossier.accounts_for(was, @pager, old @pager, pages)
            and every n: Int { dossier.byte_at(pages, n) == was.byte_at(pages, n) }
        }
      }
  }

  current = @dossier(item)
  if size < current.size { fail Refusal.would_shrink(item, current.size) }
  @change(item, current, (edit dossier, edit pager) => dossier.extend(edit pager, size))
}

// Gives an item that has no dossier a copy of one that's in another store's file.
pub fn Store.copy_in(edit self, item: Item, source: io.File, original: Blob) {
  claim before Catalog.put(_, _, name, _) {
    name == item and last Catalog.find(_, _, sought) returned none and sought == item
  }

  claim if succeeds {
    last Catalog.put(_, _, _, dossier) returned _
      and dossier.size == original.size
      and every pages: Pages {
        if pages.agree() {
          dossier.accounts_for(Blob {}, @pager, old @pager, pages) and every n: Int {
            dossier.byte_at(pages, n)
              == if n < original.size { original.byte_at(pages, n) } else { 0 }
          }
        }
      }
  }

  // One that fails partway can't be committed.
  claim if Blob.copy_to called { @is_half_changed == fails }

  if @has(item) { fail Refusal.exists(item) }
  @change(item, Blob {}, (edit dossier, edit pager) => {
    dossier = original.copy_to(source, edit pager) catch Damaged(damage) {
      fail SourceDamaged { damage }
    }
  })
}

// This works even if the dossier's pages are damaged.
pub fn Store.delete(edit self, item: Item) {
  claim before Catalog.remove(_, _, name) { name == item }
  claim if succeeds { Catalog.remove returned _ }
  claim never uses Catalog.put

  // One that fails partway can't be committed.
  claim if Blob.discard called { @is_half_changed == fails }

  // It frees just the dossier's own pages, and reads no other dossier, unless some were hidden.
  claim before View.reached_pages(_) {
    last Blob.discard returned false and Catalog.remove returned _
  }

  claim every pages: Pages {
    if succeeds and pages.agree() {
      last Catalog.find returned some(was)
        and (View.reached_pages called or Blob {}.accounts_for(was, @pager, old @pager, pages))
    }
  }

  // A page that the dossier didn't reach is freed only if all that's left was read, and none of it
  // reaches that page. Then nothing else stays in use.
  claim every pages: Pages {
    if succeeds and pages.agree() {
      last Catalog.find returned some(was) and every n: Int {
        if was.links_to(pages, n) == 0 and @pager.uses(n) != (old @pager).uses(n) {
          any View.reached_pages returned reached { not reached.has(n) }
        }
      }
    }
  }

  claim if succeeds { Blob.discard returned true or View.reached_pages called }
  claim if succeeds {
    every View.reached_pages returned reached { reached.has_all(@pager.space.used) }
  }

  dossier = @dossier(item)
  @is_half_changed = true
  is_complete = dossier.discard(edit @pager)
  @catalog.remove(@pager.file, item)
  if not is_complete { @release_unreached() }
  @is_half_changed = false
}

// Finds the pages that a damaged index hid, as those that nothing else reaches. If another index is
// damaged too, any of them could be below that one, so they wait until its dossier is deleted.
fn Store.release_unreached(edit self) {
  reached = @view_during_change().reached_pages() catch Damaged(_) { return }
  @pager.release_all_but(reached)
}

// Files a dossier under another name, and leaves its pages where they are.
pub fn Store.rename(edit self, item: Item, new: Item, replace: Bool) {
  // The very dossier that `item` had is filed under `new`, and then `item` alone is removed.
  claim before Catalog.put(_, _, name, dossier) { name == new and was_found(item, dossier) }
  claim before Catalog.remove(_, _, name) {
    name == if Catalog.put called { item } else { new }
  }

  claim if succeeds {
    new != item
      and Catalog.put returned _
      and last Catalog.remove(_, _, name) returned _
      and name == item
  }

  // It never deletes the dossier that it's renaming, nor any other unless it was told to.
  claim before Store.delete(_, name) {
    replace and name == new and name != item and Catalog.remove never called
  }

  claim before Catalog.put(_, _, _, _) { was_found(new, none) or Store.delete returned _ }

  // It writes no page, and only that deletion changes which are in use.
  claim never uses files except [files.read]
  claim if Store.delete never called { identical(@pager.space, (old @pager).space) }
  claim every Store.delete(deleted, _) returned _ { identical(@pager.space, deleted.pager.space) }

  // One that's refused changes nothing, and one that fails partway can't be committed.
  claim if fails Refusal(_) {
    @catalog.is_unchanged_from(old @catalog)
      and identical(@pager.space, (old @pager).space)
      and not @is_half_changed
  }

  claim if Blob.discard called or Catalog.put called { @is_half_changed == fails }

  dossier = @dossier(item)
  is_taken = @has(new)
  if is_taken and not replace { fail Refusal.exists(new) }
  if new == item { fail Refusal.replaces_itself(item) }

  // This may free every page that no listed dossier reaches, so `item` has to be listed still.
  if is_taken { @delete(new) }

  @is_half_changed = true
  @catalog.put(@pager.file, new, dossier)
  @catalog.remove(@pager.file, item)
  @is_half_changed = false
}

// Whether the catalog has given this answer for the item.
pub spec fn was_found(item: Item, dossier: Blob?) -> Bool {
  any Catalog.find(_, _, sought) returned found { sought == item and found == dossier }
}

// If this fails, the store has either all of the changes or none of them.
pub fn Store.commit(edit self) {
  require not @is_half_changed
  claim if succeeds { header.publish returned _ }
  claim @is_half_changed == fails

  // The record leads to a page map that marks every page in use, so the next writer keeps them all.
  claim before Pager.commit(pager, saved) {
    bytes.try_decode<CommitRecord>(saved) is some(record) and every pages: Pages {
      if pages.agree() and (old @page_map).is_current(pages) {
        every n: Int {
          if pager.space.used.has(n) { marks(record.page_map, pages, n) }
        }
      }
    }
  }

  // And this writer keeps every page that it marks, unless the old map's own pages were miscounted.
  claim before Pager.commit(pager, saved) {
    bytes.try_decode<CommitRecord>(saved) is some(record)
      and last PageMap.save(map, given) returned _
      and every pages: Pages {
        if pages.agree() and (old @page_map).is_current(pages) {
          every n: Int {
            if marks(record.page_map, pages, n) and map.blob.links_to(pages, n) <= given.uses(n) {
              pager.space.used.has(n)
            }
          }
        }
      }
  }

  // It leads to the catalog too, with all of its changes saved.
  claim if succeeds {
    Catalog.save returned _
      and not @catalog.has_changes()
      and last Pager.commit(_, saved) returned _
      and bytes.try_decode<CommitRecord>(saved)?.catalog == @catalog.blob
  }

  claim every pages: Pages {
    if succeeds and pages.agree() and (old @page_map).is_current(pages) {
      @page_map.is_current(pages)
    }
  }

  @is_half_changed = true
  @catalog.save(edit @pager)
  @page_map.save(edit @pager)
  @pager.commit(bytes.encode(CommitRecord { catalog: @catalog.blob, page_map: @page_map.blob }))
  @is_half_changed = false
}

pub fn Store.is_cut_short(self) -> Bool { @was_cut_short and @pager.is_cut_short() }

pub fn Store.has_changes(self) -> Bool { @catalog.has_changes() }

// Discards the changes since the last commit.
pub fn Store.roll_back(edit self) {
  require not @is_half_changed
  claim not @catalog.has_changes()
  claim every n: Int {
    @pager.space.used.has(n) == (old @pager).space.committed.has(n)
  }

  @catalog.roll_back()
  @pager.roll_back()
}

// Files what `apply` makes of `current` under the item's name.
fn Store.change<E>(edit self, item: Item, current: Blob, apply: fn(edit Blob, edit Pager) fails E) {
  var dossier = current
  @is_half_changed = true
  apply(edit dossier, edit @pager) catch e {
    @pager.roll_back()  // Otherwise a change that's too large would leave the disk full.
    fail e
  }

  @catalog.put(@pager.file, item, dossier)
  @is_half_changed = false
}
