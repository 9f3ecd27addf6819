// A draft is a new file that has a hidden name until it's whole. The next draft for the same path
// removes one that a kill left, or takes another name if it can't.
import file_details
import io
import system { Disk, OpenFile }
import unix { FileInfo }

// Whether this is the handle that the system gave for the file that it has just made.
spec fn is_draft(handle: OpenFile) -> Bool {
  last Disk.draft returned :ok(made) and made.id() == handle.id()
}

// Whether the system has said that this is the same file as the draft.
pub spec fn is_same_as_draft(file: io.File) -> Bool {
  any io.File.stat(opened) returned found {
    opened.handle.id() == file.handle.id() and any io.File.stat(draft) returned made {
      is_draft(draft.handle) and found.is_same_file(made)
    }
  }
}

// Gives `fill` an empty file, which gets the name `path` once it's on the disk. This is like
// `io.save_new` for a file that's written out of order, and too large to hold in memory.
pub fn save_new<T: Owned, E>(path: Path, mode: Int, fill: fn(take io.File) -> T fails E) -> T {
  // It writes to no file and cuts none, and its only rename is the kind that replaces nothing.
  claim never uses files except [
    files.read,
    file_details.with_parent,
    Disk.draft,
    Disk.unlink,
    io.Folder.open_to_write,
    io.Folder.rename_new,
    io.File.sync,
    io.sync_parent,
    fill,
  ]

  // It moves or removes only the draft.
  claim before io.Folder.rename_new(moved_in, moved, _, _, _) {
    any io.Folder.open_to_write(opened_in, opened) returned found {
      opened_in.handle.id() == moved_in.handle.id() and opened == moved and is_same_as_draft(found)
    }
  }

  claim before Disk.unlink(removed) { is_draft(removed) }

  file_details.with_parent(path, (folder, name) => {
    // With :nothing, a draft that another user's killed run had left would stop this one.
    draft = match Disk.draft(folder.handle, system.raw_name_bytes(name), :anything, mode) {
      :ok(handle) => io.File.of(handle, path.display())
      :failed(reason) => fail io.error(path, reason)
    }

    {
      hidden_name = name_of(draft)
      file = folder.open_to_write(hidden_name, create: false)
      if not file.stat().is_same_file(draft.stat()) { fail draft.error(:changed) }

      filled = fill(io.File.of(file.into_handle(), draft.name))
      draft.sync()
      folder.rename_new(hidden_name, name, durable: false)
      io.sync_parent(path)
      filled
    } catch e {
      if Disk.unlink(draft.handle) is :failed(reason) and reason is not :missing {
        Log.line("dossiers: a partial file couldn't be removed from beside {path}")
      }

      fail e
    }
  })
}

fn name_of(file: io.File) -> Text {
  match FileInfo.real_path_of(file.handle) {
    :ok(path) => path.cut_last('/').1 else panic("a real path has a slash")
    :failed(reason) => fail file.error(reason)
  }
}
