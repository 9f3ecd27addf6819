// Compares the engine with a plain model that has no pages, over histories that include crashes,
// backups and restores.
import io
import random
import system { FakeDisk }
import ./audit
import ./backup
import ./command { Command, Paths, Restoration }
import ./errors { Refusal }
import ./reader { Reader, View }
import ./shelf { Shelf }
import ./store { Store }

with Fs, Disk, FileInfo, FileControl = FakeDisk.new()

// A dossier is its size and what's left of each write, oldest first. All other bytes are zeros.
data Written { at: Int, bytes: List<u8> }
data Dossier { size: Int = 0, writes: List<Written> = [] }

fn Dossier.write(edit self, at: Int, bytes: [u8]) {
  if bytes.is_empty() { return }
  @writes.push(Written { at, bytes })
  @size = max(@size, at + bytes.size)
}

fn Dossier.resize(edit self, size: Int) {
  @size = size
  for edit written in @writes { written.bytes.truncate(max(size - written.at, 0)) }
}

fn Dossier.between(self, start: Int, end: Int) -> List<u8> {
  var found = List.filled(end - start, u8(0))
  for written in @writes {
    low = max(start, written.at)
    high = min(end, written.at + written.bytes.size)
    if low < high {
      found[low - start..high - start].copy_from(written.bytes[low - written.at..high - written.at])
    }
  }

  found
}

// A dossier needs a data page only where it has a byte other than zero, and an index page only
// above such a page.
fn Dossier.page_counts(self) -> audit.PageCounts {
  var touched = Set<Int>()
  for written in @writes {
    if written.bytes.is_empty() { continue }
    for n in written.at / 4096..=(written.at + written.bytes.size - 1) / 4096 { touched.add(n) }
  }

  touched.retain(n => @between(n * 4096, n * 4096 + min(4096, @size - n * 4096)).any(b => b != 0))

  // Each level has a page for every 256 below it, until one page covers the whole dossier.
  var below = Set.of(touched.filter_map(n => if n > 0 { n - 1 } else { none }))
  var width = @size.ceil_div(4096) - 1, index_pages = 0
  loop {
    below = Set.of(below.map(n => n / 256))
    index_pages += below.size
    width = width.ceil_div(256)
    if width <= 1 {
      return audit.PageCounts { data_pages: touched.size, index_pages }
    }
  }
}

// Dossiers are too long to read whole, so this reads around both ends and every write ever made.
fn agrees(view: View, model: Map<Text, Dossier>) -> Bool {
  entries = view.entries()
  if entries.map(entry => entry.0) != model.keys().sorted() { return false }

  for (name, actual) in entries {
    expected = model[name]
    if actual.size != expected.size { return false }
    if audit.count_pages(view.file, [actual]) != expected.page_counts() { return false }

    for at in expected.writes.map(written => written.at) + [0, expected.size] {
      start = max(at - 5000, 0)
      end = at + min(14_000, expected.size - at)
      if start >= end { continue }
      if actual.read(view.file, start, end - start) != expected.between(start, end) { return false }
    }
  }

  true
}

// The vase and the bowl share a bucket of the catalog, as catalog.tests confirms.
type Name = vase | bowl54 | urn | clock | tapestry

// Offsets gather where a page ends, the index gains a level, or a dossier can grow no more.
table Landmark | at: Int {
  start        | 0
  first_page   | 4096
  second_page  | 8192
  one_level    | 4096 + (1 << 20)
  two_levels   | 4096 + (1 << 28)
  three_levels | 4096 + (1 << 36)
  four_levels  | 4096 + (1 << 44)
  five_levels  | 4096 + (1 << 52)
  six_levels   | 4096 + (1 << 60)
  inner_slots  | 4096 + (3 << 36) + (255 << 28) + (7 << 20)
  last_page    | Int.max_value() - 4096
}

table Nudge   | by: Int {
  exact       | 0
  just_before | -1
  just_after  | 1
  early       | -3000
  late        | 700
}

table Length | size: Int {
  one        | 1
  short      | 90
  page       | 4096
  long       | 9000
  empty      | 0
}

// Zeros can turn a page into a hole, and its index pages with it.
type Filling = no_zeros | all_zeros | zeros_first | zeros_last

fn Filling.bytes(self, size: Size, serial: Int) -> List<u8> {
  List.filled_by(size, n => {
    is_zero = match self {
      :no_zeros => false
      :all_zeros => true
      :zeros_first => n < size - 1
      :zeros_last => n > 0
    }

    if is_zero { u8(0) } else { u8(1 + (n + 37 * serial) % 251) }
  })
}

data Position { landmark: Landmark, nudge: Nudge }

fn Position.at(self) -> Int { max(@landmark.at + @nudge.by, 0) }

type Countdown = Int where 0 <= it <= 10

type Step =
  | write(Name, Position, Length, Filling)
  | resize(Name, Position)
  | delete(Name)
  | rename(Name, new: Name, replace: Bool)
  | back_up
  | restore(Name, which: u8, replace: Bool)
  | commit
  | roll_back
  | kill
  | lose_power_in_commit(after_changes: Countdown, seed: u8)

type Model {
  committed: Map<Text, Dossier> = Map(),
  pending: Map<Text, Dossier> = Map(),
  backups: Map<Text, Map<Text, Dossier>> = Map(),  // by the file's name
  shelf: Shelf = Shelf.new(),                      // the engine's own, kept from step to step
}

fn create_if_missing(edit writer: Store, edit model: Model, name: Str) {
  if model.pending.has(name) { return }
  writer.create(name)
  model.pending[name] = Dossier {}
}

// Takes one step in both, and returns the writer to go on with.
fn take_step(take writer: Store, edit model: Model, step: Step, serial: Int) -> Store {
  match step {
    :write(item, position, length, filling) => {
      create_if_missing(edit writer, edit model, item.name)
      bytes = filling.bytes(length.size, serial)
      if bytes.size > Int.max_value() - position.at() {
        expect writer.write(item.name, position.at(), bytes) fails Refusal.too_long
      } else {
        writer.write(item.name, position.at(), bytes)
        model.pending[item.name].write(position.at(), bytes)
      }
    }
    :resize(item, position) => {
      create_if_missing(edit writer, edit model, item.name)
      edit dossier = model.pending[item.name]
      size = position.at()
      if size < dossier.size {
        writer.shorten(item.name, size)
      } else {
        writer.extend(item.name, size)
      }

      dossier.resize(size)
    }
    :delete(item) => {
      if model.pending.swap_remove(item.name) is not none { writer.delete(item.name) }
      expect writer.delete(item.name) fails Refusal.missing(_)
    }
    :rename(item, new, replace) => rename(edit writer, edit model, item.name, new.name, replace)
    :back_up => {
      _ = take writer  // A backup would wait for it.
      back_up(edit model, "backup{serial}")
      return reopen(edit model)
    }
    :restore(item, which, replace) => if not model.backups.is_empty() {
      from = model.backups.keys()[which % model.backups.size]
      restore(edit writer, edit model, item.name, Restoration { from, replace })
    }
    :commit => {
      writer.commit()
      model.committed = model.pending
    }
    :roll_back => {
      writer.roll_back()
      model.pending = model.committed
    }
    :kill => {
      _ = take writer
      return reopen(edit model)
    }
    :lose_power_in_commit(after_changes, seed) => {
      is_done = commit_until_power_fails(writer, after_changes, seed)
      if is_done or agrees(Reader.open("store").view(), model.pending) {
        model.committed = model.pending
      }

      return reopen(edit model)
    }
  }

  writer
}

fn rename(edit writer: Store, edit model: Model, item: Str, new: Str, replace: Bool) {
  if not model.pending.has(item) {
    expect writer.rename(item, new, replace) fails Refusal.missing(item)
  } else if model.pending.has(new) and not replace {
    expect writer.rename(item, new, replace) fails Refusal.exists(new)
  } else if new == item {
    expect writer.rename(item, new, replace) fails Refusal.replaces_itself(item)
  } else {
    writer.rename(item, new, replace)
    model.pending[new] = model.pending[item]
    _ = model.pending.swap_remove(item)
  }
}

fn back_up(edit model: Model, name: Str) {
  expect backup.make("store", "./{name}", skip_damaged: false).dossiers == model.committed.size
  model.backups[name] = model.committed
}

fn restore(edit writer: Store, edit model: Model, item: Str, restoration: Restoration) {
  request: Command<Text> = :restore(item, restoration)
  paths = Paths { store: "store", files: "." }
  if model.pending.has(item) and not restoration.replace {
    expect command.perform(edit writer, edit model.shelf, request, paths) fails Refusal.exists(item)
  } else if model.backups[restoration.from].get(item) is some(original) {
    command.perform(edit writer, edit model.shelf, request, paths)
    model.pending[item] = original
  } else {
    var message = ""
    command.perform(edit writer, edit model.shelf, request, paths) catch e { message = "{e}" }
    expect message == "can't restore from {restoration.from}: there's no dossier for {item}"
  }
}

// Returns whether the commit was reported as done.
fn commit_until_power_fails(take writer: Store, after_changes: Int, seed: Int) -> Bool {
  Disk.garbles_torn_writes = true
  Disk.power_loss_after = after_changes
  var is_done = true
  writer.commit() catch io.Error(_) { is_done = false }
  _ = take writer
  Disk.restart(seed)
  is_done
}

fn reopen(edit model: Model) -> Store {
  expect audit.check_store("store").dossiers == model.committed.size
  model.pending = model.committed
  Store.open("store")
}

fn check_history(steps: [Step]) {
  store.initialize("store")
  var writer = Store.open("store"), model = Model {}
  for serial, step in steps + [:commit, :kill] {
    writer = take_step(writer, edit model, step, serial)
    expect agrees(writer.view(), model.pending)

    // A session's reads leave buckets in memory, which later steps mustn't put out of date.
    for item in Name.all[..serial % (Name.all.size + 1)] {
      size = if writer.has(item.name) { some(Int(writer.dossier(item.name).size)) } else { none }
      expect size == model.pending.get(item.name)?.size
    }
  }

  // Whatever came after it, each backup has just the commit that it was made from.
  for name, dossiers in model.backups {
    expect agrees(Reader.open("./{name}").view(), dossiers)
    expect audit.check_store("./{name}").free_pages == 0
  }
}

test "any history agrees with the model" (steps: List<Step>) { check_history(steps) }

fn pick<T: Copy + Owned>(edit rng: random.Rng, choices: [T]) -> T {
  choices[rng.below(choices.size)]
}

fn random_step(edit rng: random.Rng, items: [Name]) -> Step {
  item = pick(edit rng, items)
  filling = if rng.below(2) == 0 { Filling.no_zeros } else { pick(edit rng, Filling.all) }
  position = Position { landmark: pick(edit rng, Landmark.all), nudge: pick(edit rng, Nudge.all) }
  replace = rng.below(4) != 0
  match rng.below(27) {
    0..=9 => :write(item, position, pick(edit rng, Length.all), filling)
    10..=13 => :resize(item, position)
    14 => :delete(item)
    15..=16 => :commit
    17 => :roll_back
    18 => :kill
    19..=21 => :rename(item, pick(edit rng, items), replace)
    22 => :back_up
    23..=24 => :restore(item, u8(rng.below(256)), replace)
    else => :lose_power_in_commit(rng.below(11), u8(rng.below(256)))
  }
}

// Generated histories are short, and seldom reuse a page more than once.
test "long histories agree with the model" {
  set_time_limit(120s)
  var rng = random.new(each(0..10))
  items = Name.all[..each(2, Name.all.size)]
  check_history(List.filled_by(400, _ => random_step(edit rng, items)))
}

test "every pair of sizes agrees with the model, as the index gains and loses levels" {
  small = Position { landmark: each(Landmark.all), nudge: each(:exact, :just_after) }
  large = Position { landmark: each(Landmark.all), nudge: :just_before }
  check_history([
    :write(:vase, Position { ..small, nudge: :early }, :long, :no_zeros),
    :write(:vase, large, :short, :no_zeros),
    :commit,
    :resize(:vase, small),
    :commit,
    :resize(:vase, Position { ..large, nudge: :late }),
    :write(:vase, Position { ..small, nudge: :early }, :long, :all_zeros),
  ])
}
