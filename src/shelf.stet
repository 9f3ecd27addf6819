// Keeps what a session has read of its backups' catalogs, so that each restore needn't read it
// again. It holds no backup open itself.
import io
import ./blob { Blob }
import ./catalog { Catalog, Item }
import ./last_commit { LastCommit }

pub type Shelf { by_file: Map<(Int, Int), Known> }  // by device and inode

data Known { stat: io.Stat, catalog: Catalog }

pub fn Shelf.new() -> Shelf { Shelf { by_file: Map() } }

// A dossier in a backup, whose writers wait until this is dropped.
pub data Original { file: io.File, dossier: Blob }

data Busy {}

Busy is Shown {
  fn text(self) -> Text { "it's busy, as a writer has it open" }
}

// Opens a backup, and finds an item's dossier in it.
pub fn Shelf.fetch(edit self, path: Path, item: Item) -> Original {
  // If this waited, two stores that were restoring from each other would both wait for ever.
  backup = LastCommit.open(path, 0s) catch io.Error { reason: :busy, .. } { fail Busy {} }
  dossier = @dossier(backup, item)
  Original { file: backup.file, dossier }
}

fn Shelf.dossier(edit self, backup: LastCommit, item: Item) -> Blob {
  // The catalog that's searched is the one that the backup has now. Its blob has the checksums that
  // lead to all of it, so that's enough, even if the file's time didn't change.
  claim before Catalog.find(searched, _, sought) {
    searched.blob == backup.catalog and sought == item
  }

  // A file that has changed in any other way may have been damaged, so it's read again too.
  stat = backup.file.stat()
  key = (stat.device, stat.inode)
  is_current =
    @by_file.get(key) is some(known) and known.catalog.blob == backup.catalog and known.stat == stat
  if not is_current {
    @by_file[key] = Known { stat, catalog: Catalog.load(backup.file, backup.catalog) }
  }

  @by_file[key].catalog.dossier(backup.file, item)
}
