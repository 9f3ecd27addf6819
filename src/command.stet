// What a registrar can ask for, and how each command uses the engine.
import cli
import codec
import error
import io
import system
import ./audit
import ./backup
import ./blob { Blob, levels_for }
import ./catalog { Item }
import ./cut_short
import ./errors { Moved }
import ./index { Offset }
import ./reader { View }
import ./restore
import ./shelf { Shelf }
import ./store { Store }

// A Place is a path that may be anywhere. Only the command line can name one, and not a session.
pub type Command<Place> =
  | init  // make an empty store
  | create(item: Item)  // start an empty dossier
  | write(item: Item, offset: Offset, Source)  // write at any position
  | read(item: Item, offset: Offset?, length: Offset?, Encoding)  // print all or part of a dossier
  | shorten(item: Item, size: Offset)  // cut a dossier down to SIZE bytes
  | extend(item: Item, size: Offset)  // add zeros to a dossier, up to SIZE bytes
  | delete(item: Item)  // remove a dossier
  | rename(item: Item, new: Item, Renaming)  // file a dossier under the name NEW
  | restore(item: Item, Restoration)  // bring a dossier back from a backup
  | list  // print each dossier's size and item
  | stat(item: Item)  // print a dossier's size and the pages that it takes
  | check  // verify every page of the store
  | backup(Destination<Place>)  // copy the last commit's dossiers to a new store
  | session  // run commands from standard input, with `commit` and `rollback`

pub Command<Place: cli.Cli> is cli.Cli

pub data Source {
  text: List<cli.AnyText>,  // write this text
  hex: List<Text>,          // write these bytes, given as two hex digits each
  file: List<Text>,         // write this file, which is in the --files folder
}
  // These are lists so that a repeat is refused. An optional would quietly keep just the last.
  where text.size + hex.size + file.size == 1, "give just one --text, --hex or --file"

pub data Encoding {
  hex: Bool,  // print a line of hex digits, and not the bytes themselves
}

pub data Renaming {
  replace: Bool,  // first delete NEW's dossier, if it has one
}

pub data Destination<Place> {
  to: Place,           // where to make the copy
  skip_damaged: Bool,  // leave out the dossiers that are damaged
}

pub Destination<Place: cli.Cli> is cli.Cli { to as "--to COPY" }

pub data Restoration {
  from: Text,     // the backup, which is in the --files folder
  replace: Bool,  // first delete the item's dossier, if it has one
}

pub Restoration is cli.Cli { from as "--from COPY" }

// The store, and the folder that `write --file` and `restore --from` read from.
pub data Paths { store: Path, files: Path }

// A dossier passes through memory in pieces of this size.
const chunk_size = 1 << 20

// Runs a command on an open store, and doesn't commit. If it fails, some of it may be pending, so
// the writer has to be dropped.
pub fn perform<Place>(
  edit writer: Store,
  edit shelf: Shelf,
  command: Command<Place>,
  paths: Paths,
) {
  claim Store.commit never called
  claim never uses io.Reader.fill except [write_file]

  // Nothing but a deletion succeeds in a file that's still cut short, and nothing is copied to one.
  claim if succeeds and command is not :delete(_) { last Store.is_cut_short returned false }
  claim before Store.copy_in(_, _, _, _) { last Store.is_cut_short returned false }

  cut_short.refuse_unless_it_may_mend(writer, command)

  match command {
    :create(item) => writer.create(item)
    :write(item, offset, source) => write(edit writer, item, offset, source, paths)
    :shorten(item, size) => writer.shorten(item, size)
    :extend(item, size) => writer.extend(item, size)
    :delete(item) => writer.delete(item)
    :rename(item, new, renaming) => {
      writer.rename(item, new, renaming.replace)
      cut_short.refuse_unless_mended(writer)
    }
    :restore(item, Restoration { from, replace }) => {
      source = restore.Backup { name: from, path: source_path("--from", from, paths) }
      restore.run(edit writer, edit shelf, item, source, replace)
    }
    :read(item, offset, length, encoding) => {
      dossier = writer.dossier(item)
      print_contents(writer.file(), dossier, offset, length, encoding)
    }
    :list => io.write_stdout(listing(writer.view()))
    :stat(item) => {
      dossier = writer.dossier(item)
      io.write_stdout(statistics(writer.file(), dossier))
    }
    :init | :check | :backup(_) | :session =>
      fail error.other("that command can't run in a session")
  }
}

pub fn commit(edit writer: Store, paths: Paths) {
  claim if succeeds { Store.commit returned _ }

  // The commit goes to the file that the store's name leads to as it begins.
  claim before Store.commit(committed) {
    last io.stat(path) returned some(named)
      and identical(path, paths.store)
      and committed.was_found_to_be(named)
  }

  if io.stat(paths.store) is not some(named) or not writer.is_file(named) { fail Moved {} }

  writer.commit() catch e {
    Log.line("dossiers: the commit was interrupted, so the store has either all of it or none")
    fail e
  }
}

fn write(edit writer: Store, item: Item, offset: Offset, source: Source, paths: Paths) {
  // Arguments come with any bytes that aren't UTF-8 escaped.
  if source.text is [text] {
    writer.write(item, offset, system.raw_name_bytes(text.text()))
  }

  if source.file is [name] {
    write_file(edit writer, item, offset, source_path("--file", name, paths))
  }

  if source.hex is [digits] {
    data = codec.from_hex(digits) else fail error.other("--hex takes pairs of hex digits")
    writer.write(item, offset, data)
  }
}

fn source_path(option: Literal, name: Str, paths: Paths) -> Path {
  paths.files.resolve_inside(name) catch _ {
    fail error.other("{option} takes a relative path inside the --files folder")
  }
}

fn write_file(edit writer: Store, item: Item, offset: Offset, path: Path) {
  // The store's free pages would carry deleted contents into a dossier. Names can change at any
  // moment, so it's the two open files that are compared.
  claim never uses files except [Store.write, io.open, io.File.stat, io.File.reader, io.Reader.fill]
  claim before io.File.reader(source, _, _) {
    any io.File.stat(opened) returned found {
      opened.handle.id() == source.handle.id() and (old writer).was_found_not_to_be(found)
    }
  }

  file = io.open(path)
  if writer.is_file(file.stat()) { fail error.other("--file is the store itself") }

  var input = file.reader(), at = offset
  loop {
    size = min(input.fill(chunk_size), chunk_size)
    writer.write(item, at, input.buffered()[..size])
    if size < chunk_size { return }

    input.skip(size)
    at += size
  }
}

// Prints whatever part of the range lies inside the dossier.
pub fn print_contents(
  file: io.File,
  dossier: Blob,
  offset: Offset?,
  length: Offset?,
  encoding: Encoding,
) {
  var at = min(offset else 0, dossier.size)
  end = at + min(length else dossier.size, dossier.size - at)
  while at < end {
    data = dossier.read(file, at, min(end - at, chunk_size))
    if encoding.hex { io.write_stdout(codec.hex(data)) } else { io.write_stdout(data) }
    at += data.size
  }

  if encoding.hex { io.write_stdout("\n") }
}

pub fn listing(view: View) -> Text {
  var text = ""
  for (name, dossier) in view.entries() { text.add("{dossier.size} {name}\n") }
  text
}

pub fn statistics(file: io.File, dossier: Blob) -> Text {
  pages = audit.count_pages(file, [dossier])
  "size={dossier.size} index_levels={levels_for(dossier.size)} {describe_pages(pages)}\n"
}

pub fn describe_report(report: audit.Report) -> Text {
  "ok dossiers={report.dossiers} {describe_pages(report.pages)} "
    + "bookkeeping_pages={report.bookkeeping_pages} free_pages={report.free_pages}\n"
}

pub fn describe_backup(report: backup.Report) -> Text {
  "copied dossiers={report.dossiers} {describe_pages(report.pages)}\n"
}

fn describe_pages(pages: audit.PageCounts) -> Text {
  "data_pages={pages.data_pages} index_pages={pages.index_pages}"
}
