// Helpers for the tests that run the real main on more than one store.
import system { Disk, FileId, FsError, OpenFile }
import server/scenarios { CommandResult, read_file_bytes, run_command, write_file }
import ./main
import ./page { page_size }

// Runs a command that has to succeed, and returns what it prints.
pub fn output(arguments: Str, input: Str = "") -> Text {
  outcome = run_command(arguments, input: input)
  expect outcome == CommandResult { stdout: outcome.stdout }
  outcome.stdout
}

pub fn refused(message: Str) -> CommandResult {
  CommandResult { exit_code: 1, stderr: "dossiers: {message}\n" }
}

pub fn file_bytes(name: Str) -> List<u8> {
  read_file_bytes(name) else panic("there's no such file")
}

pub fn damage_page(name: Str, number: Int) {
  var contents = file_bytes(name)
  contents[number * page_size + 100] ^= 1
  write_file(name, contents)
}

const bad_sector = "BAD SECTOR"

// Gives an I/O error for each page that `make_unreadable` has marked. It can also fail a single
// read of one page of the first file that's read, after it has let some others through.
pub type FailingDisk {
  pub weak_page: Int? = none,
  pub good_reads: Int = 0,
  pub reason: FsError = :other,
  pub first_file: FileId? = none,
}

pub FailingDisk is Disk {
  fn read_at(edit self, file: OpenFile, at: Int, edit into: [u8]) -> Disk.read_at {
    @first_file = @first_file else file.id()
    if @first_file == file.id() and @weak_page == at / page_size {
      @good_reads -= 1
      if @good_reads == -1 { return :failed(@reason) }
    }

    outcome = Disk.read_at(file, at, edit into)
    if into.starts_with(bad_sector) { :failed(@reason) } else { outcome }
  }

  forward open, open_like, open_to_change, open_above, save_target, draft, draft_in_turn, draft_like
  forward create_to_replace, publish, copy_range, read_at_yielding, write_at, sync, sync_yielding
  forward resize, reserve, truncate_and_reopen, size, stat_file, lock, is_locked, sync_parent
  forward unlink, keep_open, free_space, close, real_path
}

pub fn on_failing_disk() -> u8 {
  with Disk = FailingDisk {} { main.main() }
}

pub fn make_unreadable(name: Str, number: Int) {
  var contents = file_bytes(name)
  contents[number * page_size..][..bad_sector.size].copy_from(bad_sector)
  write_file(name, contents)
}

// The urn has pages 2 to 4 and the vase 5 to 7, with each one's index last. Pages 8 and 9 are their
// buckets of the catalog, 10 is its directory, and 11 is the page map.
pub fn make_store(name: Str, owner: Str) {
  var script = ""
  for item in ["urn", "vase"] {
    script.add("create {item}\nwrite {item} 0 --text {owner}\nwrite {item} 8192 --text {item}\n")
  }

  expect output("{name} init") + output("{name} session", "{script}commit\n") == "committed\n"
}

// All that can be asked of a dossier.
pub fn shown(name: Str, item: Str) -> Text {
  output("{name} stat {item}") + output("{name} read {item} --hex")
}
