import system { FakeDisk }

with Fs, Disk, FileInfo, FileControl = FakeDisk.new()

fn commit(record: Str) {
  file = io.open_to_write("store", create: false)
  _ = recover(file)
  publish(file, record)
}

fn committed() -> Text { last_record(io.open("store")).utf8_lossy() }

// Returns whether the commit was reported as done.
fn commit_until_power_fails(record: Str, after_changes: Int, seed: Int) -> Bool {
  Disk.garbles_torn_writes = true
  Disk.power_loss_after = after_changes
  var is_done = true
  commit(record) catch io.Error(_) { is_done = false }
  Disk.restart(seed)
  is_done
}

test "a new store doesn't replace a file" {
  create_file("store", "one")
  expect create_file("store", "two") fails io.Error { reason: :exists, .. }
  expect committed() == "one"
}

test "another kind of file is refused and left alone" {
  contents = List.filled(each(0, 10, 3 * page_size), u8('x'))
  Fs.files["store"] = contents
  expect commit("one") fails Damaged { .. }
  expect io.read("store") == contents
}

test "damage to either copy doesn't bring back an older commit" {
  create_file("store", "old")
  commit("new")
  io.open_to_write("store").write_at(each(primary_at, backup_at) + record_at, "?")
  expect committed() == "new"
}

test "two power cuts in a row each leave the old record or the new one" {
  create_file("store", "first")
  for record in ["second", "third"] {
    previous = committed()
    is_done = commit_until_power_fails(record, each(0..11), each(0..4))
    expect committed() == record or (not is_done and committed() == previous)
  }
}

test "after a failed write or sync, recovery puts the same record in both copies for good" {
  create_file("store", "old")
  Fs.failing_changes = [each(0..8)]
  expect commit("new") fails io.Error { .. }

  record = recover(io.open_to_write("store", create: false))
  Disk.restart(0)
  expect read_copy(io.open("store"), each(primary_at, backup_at)) == record
}
