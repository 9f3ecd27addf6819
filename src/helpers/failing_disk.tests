// A disk with bad sectors, for the tests that run the real main.
import system { Disk, FileId, FsError, OpenFile }
import server/scenarios { write_file }
import ../main
import ../page { page_size }
import ./commands { file_bytes }

const bad_sector = "BAD SECTOR"

// Gives an I/O error for each page that `make_unreadable` has marked. It can also fail a single
// read of one page of the first file that's read, after it has let some others through.
pub type FailingDisk {
  pub weak_page: Int? = none,
  pub good_reads: Int = 0,
  pub reason: FsError = :other,
  pub first_file: FileId? = none,
}

pub FailingDisk is Disk {
  fn read_at(edit self, file: OpenFile, at: Int, edit into: [u8]) -> Disk.read_at {
    @first_file = @first_file else file.id()
    if @first_file == file.id() and @weak_page == at / page_size {
      @good_reads -= 1
      if @good_reads == -1 { return :failed(@reason) }
    }

    outcome = Disk.read_at(file, at, edit into)
    if into.starts_with(bad_sector) { :failed(@reason) } else { outcome }
  }

  forward open, open_like, open_to_change, open_above, save_target, draft, draft_in_turn, draft_like
  forward create_to_replace, publish, copy_range, read_at_yielding, write_at, sync, sync_yielding
  forward resize, reserve, truncate_and_reopen, size, stat_file, lock, is_locked, sync_parent
  forward unlink, keep_open, free_space, close, real_path
}

pub fn on_failing_disk() -> u8 {
  with Disk = FailingDisk {} { main.main() }
}

pub fn make_unreadable(name: Str, number: Int) {
  var contents = file_bytes(name)
  contents[number * page_size..][..bad_sector.size].copy_from(bad_sector)
  write_file(name, contents)
}
