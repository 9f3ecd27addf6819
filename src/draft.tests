import system { FakeDisk }

with Fs, Disk, FileInfo, FileControl = FakeDisk.new()

fn mode_of(name: Str) -> Int? { file_details.metadata("./{name}", follow: false)?.mode }

// Returns the name that the draft had.
fn save_private(path: Path) -> Text {
  save_new(path, 0o600, (take file) => {
    expect mode_of(name_of(file)) == 0o600 and not io.exists(path)
    file.write_at(0, "Duke")
    name_of(file)
  })
}

test "a private file is private from the start, and its name may be as long as any" {
  name = each("monday", "x".repeat(255))
  _ = save_private("./{name}")
  expect io.list_names(".") == [name] and mode_of(name) == 0o600
  expect io.read_text("./{name}") == "Duke"
}

test "a file that takes the name in the meantime isn't replaced" {
  expect save_new(
    "monday",
    0o600,
    (take _file) => io.create_new("monday", none).add("mine"),
  ) fails io.Error { reason: :exists, .. }
  expect io.list_names(".") == ["monday"] and io.read_text("monday") == "mine"
}

test "a draft that was left and can't be opened doesn't stop the next" {
  left: Path = "./{save_private("monday")}"
  io.rename("monday", left)
  file_details.chmod(left, 0)

  _ = save_private("monday")
  expect io.read_text("monday") == "Duke"
}
