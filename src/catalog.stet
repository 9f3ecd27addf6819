// Finds each item's dossier by the item's name. The names are hashed into buckets, which are saved
// as a blob each, so that a command reads and rewrites only a small part of a large catalog.
import bytes { Bytes }
import io
import xxh
import ./blob { Blob }
import ./errors { Refusal }
import ./flaws { Flaw }
import ./page { Damaged, Unreadable }
import ./pager { Pager }

pub type Item = Text where is_item_name(it), "has to be printable, and not empty"

fn is_item_name(name: Str) -> Bool {
  not name.is_empty() and not name.chars.any(char => char.is_unsafe_to_print())
}

data Bucket { dossiers: Map<Text, Blob> = Map() }
Bucket is Bytes { is_saved = true }

// An empty bucket is left out.
data Directory { buckets: Map<u8, Blob> = Map() }
Directory is Bytes { is_saved = true }

pub type Catalog {
  pub readonly blob: Blob,  // where the directory is saved
  directory: Directory,
  in_memory: Map<u8, Bucket> = Map(),  // each bucket that has been searched or changed
  unsaved: Set<u8> = Set(),            // those of them that have changed
}
  claim every number: u8 {
    if @unsaved.has(number) { @in_memory.has(number) }
  }

// Whether it differs from what it was only by having read more buckets.
pub spec fn Catalog.is_unchanged_from(self, before: Catalog) -> Bool {
  identical(self, Catalog { ..before, in_memory: @in_memory }) and every number: u8 {
    if before.in_memory.has(number) {
      identical(@in_memory.get(number), before.in_memory.get(number))
    }
  }
}

// This is part of the file's format.
fn bucket_of(name: Str) -> u8 { u8.wrap(xxh.xxh64(name)) }

// An empty blob is an empty catalog.
pub fn Catalog.load(file: io.File, blob: Blob) -> Catalog {
  if blob.size == 0 { return Catalog { blob, directory: Directory {} } }

  directory = bytes.try_decode<Directory>(blob.read_all(file)) else fail malformed()
  Catalog { blob, directory }
}

pub fn Catalog.find(edit self, file: io.File, item: Item) -> Blob? {
  claim @is_unchanged_from(old self)

  @bucket(file, bucket_of(item)).dossiers.get(item)
}

pub fn Catalog.dossier(edit self, file: io.File, item: Item) -> Blob {
  @find(file, item) else fail Refusal.missing(item)
}

// A bucket grows with the store, so it's read just once for all the items that are in it.
fn Catalog.bucket(edit self, file: io.File, number: u8) -> edit Bucket
    fails Damaged | Unreadable | io.Error {
  if not @in_memory.has(number) { @in_memory[number] = @load_bucket(file, number) }
  @in_memory[number]
}

// Every item's name and dossier, in order of name.
pub fn Catalog.entries(self, file: io.File) -> List<(Text, Blob)> {
  from_each_bucket((number, edit found) => @add_entries(file, number, edit found))
}

// The entries of the buckets that can be read, and the flaw of the first that can't.
pub fn Catalog.salvage(self, file: io.File) -> (List<(Text, Blob)>, Flaw?) {
  claim if succeeds { (result.1 is none) == Catalog.load_bucket never failed }

  var first_flaw: Flaw? = none
  entries = from_each_bucket((number, edit found) => {
    flaw = flaws.met_by(() => @add_entries(file, number, edit found))
    first_flaw = first_flaw else flaw
  })

  (entries, first_flaw)
}

// Sorts by name all that `add` gives, when it's called with each bucket's number.
fn from_each_bucket<E>(add: fn(u8, edit List<(Text, Blob)>) fails E) -> List<(Text, Blob)> {
  var found = List<(Text, Blob)>()
  for number in u8(0)..=u8.max_value() { add(number, edit found) }
  found.sort_by(entry => entry.0[..])
  found
}

// A listing goes to the disk for each saved bucket, even one that's in memory, so that it meets any
// damage that's there by now. It keeps none, since that would hold the whole catalog twice over.
fn Catalog.add_entries(self, file: io.File, number: u8, edit found: List<(Text, Blob)>) {
  bucket = if @unsaved.has(number) { @in_memory[number] } else { @load_bucket(file, number) }
  for name, dossier in bucket.dossiers { found.push((name, dossier)) }
}

// The blobs that the catalog itself is saved in.
pub fn Catalog.own_blobs(self) -> List<Blob> { @directory.buckets.values() + [@blob] }

pub fn Catalog.put(edit self, file: io.File, item: Item, dossier: Blob) {
  number = bucket_of(item)
  @bucket(file, number).dossiers[item] = dossier
  @unsaved.add(number)
}

pub fn Catalog.remove(edit self, file: io.File, item: Item) {
  number = bucket_of(item)
  _ = @bucket(file, number).dossiers.swap_remove(item)
  @unsaved.add(number)
}

pub fn Catalog.has_changes(self) -> Bool { not @unsaved.is_empty() }

pub fn Catalog.roll_back(edit self) {
  claim @has_forgotten_changes_of(old self)

  @forget_unsaved()
}

pub fn Catalog.save(edit self, edit pager: Pager) {
  claim if succeeds { not @has_changes() }
  claim if succeeds { @has_forgotten_changes_of(old self) }

  if not @has_changes() { return }

  for number in @unsaved {
    bucket = @in_memory[number]
    contents: List<u8> = if bucket.dossiers.is_empty() { [] } else { bytes.encode(bucket) }
    @directory.buckets.get_or_insert(number, Blob {}).replace_all(edit pager, contents)
  }

  @forget_unsaved()
  @directory.buckets.retain((_, saved) => saved.size > 0)
  contents: List<u8> = if @directory.buckets.is_empty() { [] } else { bytes.encode(@directory) }
  @blob.replace_all(edit pager, contents)
}

// So a save or a rollback leaves no bucket in memory that's out of date.
spec fn Catalog.has_forgotten_changes_of(self, before: Catalog) -> Bool {
  every number: u8 {
    if before.unsaved.has(number) { not @in_memory.has(number) }
  }
}

fn Catalog.forget_unsaved(edit self) {
  for number in @unsaved { _ = @in_memory.swap_remove(number) }
  @unsaved.clear()
}

fn Catalog.load_bucket(self, file: io.File, number: u8) -> Bucket {
  saved = @directory.buckets.get(number) else return Bucket {}
  bytes.try_decode<Bucket>(saved.read_all(file)) else fail malformed()
}

fn malformed() -> Damaged { Damaged { problem: "its catalog can't be read" } }
