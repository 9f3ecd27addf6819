import random
import system { FakeDisk }

with Fs, Disk, FileInfo, FileControl = FakeDisk.new()

fn commit(record: Str) {
  file = io.open_to_write("store", create: false)
  _ = recover(file)
  publish(file, record)
}

fn committed() -> Text { last_record(io.open("store")).utf8_lossy() }

// Returns whether the commit was reported as done.
fn commit_until_power_fails(record: Str, after_changes: Int, seed: Int) -> Bool {
  Disk.garbles_torn_writes = true
  Disk.power_loss_after = after_changes
  var is_done = true
  commit(record) catch io.Error(_) { is_done = false }
  Disk.restart(seed)
  is_done
}

test "a new store doesn't replace a file" {
  create_file("store", "one")
  expect create_file("store", "two") fails io.Error { reason: :exists, .. }
  expect committed() == "one"
}

test "another kind of file is refused and left alone" {
  contents = List.filled(each(0, 10, 3 * page_size), u8('x'))
  Fs.files["store"] = contents
  expect commit("one") fails Damaged { .. }
  expect io.read("store") == contents
}

test "damage to either copy doesn't bring back an older commit" {
  create_file("store", "old")
  commit("new")
  io.open_to_write("store").write_at(each(primary_at, secondary_at) + record_at, "?")
  expect committed() == "new"
}

test "two power cuts in a row each leave the old record or the new one" {
  create_file("store", "first")
  for record in ["second", "third"] {
    previous = committed()
    is_done = commit_until_power_fails(record, each(0..11), each(0..4))
    expect committed() == record or (not is_done and committed() == previous)
  }
}

test "after a failed write or sync, recovery puts the same record in both copies for good" {
  create_file("store", "old")
  Fs.failing_changes = [each(0..10)]
  expect commit("new") fails io.Error { .. }

  record = recover(io.open_to_write("store", create: false))
  Disk.restart(0)
  expect read_copy(io.open("store"), each(primary_at, secondary_at))?.record == record
}

test "a recovery that follows a killed one also puts the same record in both copies for good" {
  create_file("store", "old")
  Fs.failing_changes = [each(0..10)]
  expect commit("new") fails io.Error { .. }

  Fs.snapshot_at = each(0..7)
  _ = recover(io.open_to_write("store"))
  if not Fs.has_snapshot() { return }

  var killed = Fs.at_snapshot()
  killed.kill_process()
  with Fs, Disk, FileInfo, FileControl = edit killed {
    record = recover(io.open_to_write("store"))
    Disk.restart(0)
    expect read_copy(io.open("store"), each(primary_at, secondary_at))?.record == record
  }
}

// The failed recovery leaves a copy that reads back well, though the disk still has it torn.
test "a power cut, a failed recovery and another power cut leave the old record or the new one" {
  create_file("store", "first")
  _ = commit_until_power_fails("second", each(0..11), each(0..6))
  previous = committed()

  Fs.failing_changes = [each(0..3)]
  expect recover(io.open_to_write("store", create: false)) fails io.Error { .. }

  _ = commit_until_power_fails("third", each(0..4), each(0..6))
  expect committed() == previous
}

// Recovers and perhaps commits, and updates which records a crash may leave.
fn recover_and_commit(edit possible: List<Text>, record: Str?) {
  file = io.open_to_write("store", create: false)
  recovered = recover(file).utf8_lossy()
  expect possible.has(recovered)
  possible = [recovered]

  some(next) = record else return
  possible.push(next)
  publish(file, next)
  possible = [next]
}

test "no run of faults loses a commit, or brings back one that recovery discarded" {
  create_file("store", "first")
  Disk.garbles_torn_writes = true
  var rng = random.new(each(0..20)), possible: List<Text> = ["first"]
  for n in 0..1000 {
    // Half of the runs only recover, and some commits repeat the record of the one before.
    record = "record {n / 2}"
    is_commit = rng.below(2) == 0
    is_power_cut = rng.below(2) == 0
    after_changes = rng.below(if is_commit { 13 } else { 8 })
    if is_power_cut {
      Disk.power_loss_after = after_changes
    } else {
      Fs.failing_changes = [after_changes]
    }

    recover_and_commit(edit possible, if is_commit { record } else { none }) catch io.Error(_) {}
    Fs.failing_changes = []
    if is_power_cut { Disk.restart(rng.below(256)) }
    expect possible.has(committed())
  }
}

fn copy_at(at: Int) -> List<u8> { io.read("store")[at..at + page_size] }

// Leaves a copy as it once was, as if the disk had lost each write to it since.
fn put_back(at: Int, earlier: [u8]) {
  file = io.open_to_write("store")
  file.write_at(at, earlier)
  file.sync()
}

test "a copy that's left behind at any time never brings back an earlier commit, whatever fails" {
  create_file("store", "first")
  Disk.garbles_torn_writes = true
  var rng = random.new(each(0..20)), possible: List<Text> = ["first"]
  var history = List<(Int, List<u8>)>()
  for n in 0..300 {
    file = io.open_to_write("store")
    settled = recover(file).utf8_lossy()
    expect possible.has(settled)

    // The copy is from just now, or from any time before. Records recur, as real ones can.
    for at in [primary_at, secondary_at] { history.push((at, copy_at(at))) }
    told = "record {rng.below(5)}"
    publish(file, told)
    (at, earlier) = history[history.size - 1 - rng.below(if n % 2 == 0 { 2 } else { history.size })]
    put_back(at, earlier)
    expect committed() == told

    // The same writer goes on, or another opens the store, and either may meet a fault.
    is_power_cut = rng.below(2) == 0
    if is_power_cut {
      Disk.power_loss_after = rng.below(12)
    } else {
      Fs.failing_changes = [rng.below(12)]
    }

    possible = [told]
    {
      if rng.below(2) == 0 {
        recovered = recover(file)
        expect recovered == told.bytes
      }

      possible.push("next")
      publish(file, "next")
      possible = ["next"]
    } catch io.Error(_) {}

    Fs.failing_changes = []
    Disk.power_loss_after = -1
    if is_power_cut { Disk.restart(rng.below(256)) }
    expect possible.has(committed())
  }
}

test "a killed commit that a reader has seen stays, through two power cuts in recovery" {
  create_file("store", "old")
  file = io.open_to_write("store")
  _ = recover(file)
  at = each(primary_at, secondary_at)
  earlier = copy_at(at)
  publish(file, "new")
  put_back(at, earlier)
  expect committed() == "new"

  Disk.garbles_torn_writes = true
  for _ in 0..2 {
    Disk.power_loss_after = each(0..=5)
    _ = recover(io.open_to_write("store")) catch io.Error(_) {}
    Disk.restart(each(0..3))
    expect committed() == "new"
  }
}

test "a copy whose record is longer than its page is refused" {
  var contents = encode("one", 0)
  contents.store_le16(magic.size, u16(max_record_size + 1))
  contents.store_le64(checksum_at, xxh.xxh64(contents[..checksum_at]))
  expect decode(contents) is none
}
