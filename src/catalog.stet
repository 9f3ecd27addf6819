// Finds each item's dossier by the item's name. The names are hashed into buckets, which are saved
// as a blob each, so that a command reads and rewrites only a small part of a large catalog.
import bytes { Bytes }
import io
import xxh
import ./blob { Blob }
import ./page { Damaged, Unreadable }
import ./pager { Pager }

pub type Item = Text where is_item_name(it), "has to be printable, and not empty"

fn is_item_name(name: Str) -> Bool {
  not name.is_empty() and not name.chars.any(char => char.is_unsafe_to_print())
}

data Bucket { dossiers: Map<Text, Blob> = Map() }
Bucket is Bytes { is_saved = true }

// An empty bucket is left out.
data Directory { buckets: Map<u8, Blob> = Map() }
Directory is Bytes { is_saved = true }

pub type Catalog {
  pub readonly blob: Blob,  // where the directory is saved
  directory: Directory,
  unsaved: Map<u8, Bucket> = Map(),  // the buckets that have changed
  kept: Map<u8, Bucket> = Map(),     // others that are in memory, just as they're saved
}
  // So a save or a rollback leaves no kept bucket out of date.
  claim every number: u8 { not (@kept.has(number) and @unsaved.has(number)) }

// This is part of the file's format.
fn bucket_of(name: Str) -> u8 { u8.wrap(xxh.xxh64(name)) }

// An empty blob is an empty catalog.
pub fn Catalog.load(file: io.File, blob: Blob) -> Catalog {
  if blob.size == 0 { return Catalog { blob, directory: Directory {} } }

  directory = bytes.try_decode<Directory>(blob.read_all(file)) else fail malformed()
  Catalog { blob, directory }
}

pub fn Catalog.find(self, file: io.File, item: Item) -> Blob? {
  number = bucket_of(item)
  if @unsaved.get(number) is some(bucket) { return bucket.dossiers.get(item) }
  if @kept.get(number) is some(bucket) { return bucket.dossiers.get(item) }
  @load_bucket(file, number).dossiers.get(item)
}

// A bucket grows with the store, and `find` reads all of one that isn't in memory. So whoever may
// look up many items calls this before each.
pub fn Catalog.keep_bucket_of(edit self, file: io.File, item: Item) {
  number = bucket_of(item)
  if not @unsaved.has(number) and not @kept.has(number) {
    @kept[number] = @load_bucket(file, number)
  }
}

// Every item's name and dossier, in order of name.
pub fn Catalog.entries(self, file: io.File) -> List<(Text, Blob)> {
  var found = List<(Text, Blob)>()
  for number in u8(0)..=u8.max_value() { @add_entries(file, number, edit found) }
  found.sort_by(entry => entry.0[..])
  found
}

// The entries that `find` can still give, and what's wrong with the first bucket that it can't
// read.
pub fn Catalog.salvage(self, file: io.File) -> (List<(Text, Blob)>, Damaged?) {
  claim if succeeds { (result.1 is none) == Catalog.load_bucket never failed }

  var found = List<(Text, Blob)>(), first_damage: Damaged? = none
  for number in u8(0)..=u8.max_value() {
    @add_entries(file, number, edit found) catch e {
      damage = match e {
        Damaged(damage) => damage
        Unreadable(bad_page) => bad_page.as_damage()
        else => fail e
      }

      first_damage = first_damage else damage
    }
  }

  found.sort_by(entry => entry.0[..])
  (found, first_damage)
}

fn Catalog.add_entries(self, file: io.File, number: u8, edit found: List<(Text, Blob)>) {
  bucket = @unsaved.get(number) else @load_bucket(file, number)
  for name, dossier in bucket.dossiers { found.push((name, dossier)) }
}

// The blobs that the catalog itself is saved in.
pub fn Catalog.own_blobs(self) -> List<Blob> { @directory.buckets.values() + [@blob] }

pub fn Catalog.put(edit self, file: io.File, item: Item, dossier: Blob) {
  @change_bucket(file, item, (edit bucket) => bucket.dossiers[item] = dossier)
}

pub fn Catalog.remove(edit self, file: io.File, item: Item) {
  @change_bucket(file, item, (edit bucket) => _ = bucket.dossiers.swap_remove(item))
}

pub fn Catalog.has_changes(self) -> Bool { not @unsaved.is_empty() }

pub fn Catalog.roll_back(edit self) { @unsaved.clear() }

pub fn Catalog.save(edit self, edit pager: Pager) {
  claim if succeeds { not @has_changes() }

  if not @has_changes() { return }

  for number, bucket in @unsaved {
    contents: List<u8> = if bucket.dossiers.is_empty() { [] } else { bytes.encode(bucket) }
    @directory.buckets.get_or_insert(number, Blob {}).replace_all(edit pager, contents)
  }

  @unsaved.clear()
  @directory.buckets.retain((_, saved) => saved.size > 0)
  contents: List<u8> = if @directory.buckets.is_empty() { [] } else { bytes.encode(@directory) }
  @blob.replace_all(edit pager, contents)
}

fn Catalog.change_bucket(edit self, file: io.File, item: Item, change: fn(edit Bucket)) {
  number = bucket_of(item)
  if not @unsaved.has(number) {
    @unsaved[number] = @kept.swap_remove(number) else @load_bucket(file, number)
  }

  change(edit @unsaved[number])
}

fn Catalog.load_bucket(self, file: io.File, number: u8) -> Bucket {
  saved = @directory.buckets.get(number) else return Bucket {}
  bytes.try_decode<Bucket>(saved.read_all(file)) else fail malformed()
}

fn malformed() -> Damaged { Damaged { problem: "its catalog can't be read" } }
