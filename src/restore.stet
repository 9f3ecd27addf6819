// Brings a dossier back from a backup.
import error
import io
import shlex
import ./catalog { Item }
import ./cut_short
import ./errors { Refusal, SourceDamaged }
import ./shelf { Shelf }
import ./store { Store }

// The name is the one that the registrar gave, for messages.
pub data Backup { name: Text, path: Path }

// If this fails, a deletion may be pending, so the writer has to be dropped with no commit.
pub fn run(edit writer: Store, edit shelf: Shelf, item: Item, backup: Backup, replace: Bool) {
  // If the store only takes that name after this, the writer's own lock keeps the reader out.
  if io.stat(backup.path) is some(found) and writer.is_file(found) {
    fail error.other("--from is the store itself")
  }

  has_dossier = writer.has(item)
  if has_dossier and not replace { fail Refusal.exists(item) }

  original = shelf.fetch(backup.path, item) catch e { fail backup.blame("{e}") }
  if has_dossier { writer.delete(item) }
  cut_short.refuse_unless_mended(writer)
  writer.copy_in(item, original.file, original.dossier) catch SourceDamaged(found) {
    fail backup.blame("{found}")
  }
}

fn Backup.blame(self, problem: Str) -> BadBackup { BadBackup { name: @name, problem } }

data BadBackup { name: Text, problem: Text }

BadBackup is Shown {
  fn text(self) -> Text { "can't restore from {shlex.quote(@name)}: {@problem}" }
}
