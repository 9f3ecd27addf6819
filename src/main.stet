import cli
import io
import system
import ./audit
import ./backup
import ./blob { Blob }
import ./catalog { Catalog, Item }
import ./command { Command, Paths }
import ./draft
import ./flaws { FlawsFound }
import ./header
import ./page_contents { Pages }
import ./pager { Pager }
import ./reader { Reader }
import ./session
import ./shelf { Shelf }
import ./store { Store }

// Nothing changes the file's contents except through the functions whose claims protect a commit.
claim never uses files except [
  files.read,
  io.open_to_write,
  io.File.lock,
  io.File.sync,
  io.sync_parent,
  draft.save_new,
  header.create_file,
  header.publish,
  header.recover,
  Pager.new,
  Pager.store,
  Pager.roll_back,
]

// The header moves on only together with the page map and the pager's record of what's committed.
claim never uses header.publish except [Pager.commit]
claim never uses Pager.commit except [Store.commit]
claim never uses header.recover except [Store.open]
claim never uses Pager.new except [Store.open]

// Every commit looks first at the name that its writer was opened by, apart from a backup's, whose
// file has none yet.
claim never uses Store.commit except [command.commit, backup.make]

claim before command.commit(_, given) {
  last Store.open(path) returned _ and identical(path, given.store)
}

// The only other writer is a backup's, whose file is the draft that was made for it.
claim never uses Pager.in_empty_file except [Store.in_empty_file]
claim before Pager.in_empty_file(file) inside draft.save_new { draft.is_same_as_draft(file) }

// No command reads the store before it has asked for a sync. A killed writer's header may be only
// in memory, and a power cut would take back the commit that was shown or built on.
claim before io.File.read_exact(_, _, _) { io.File.sync called }

// No command files a dossier that has anything past its end, unless it was given such a dossier.
claim before Catalog.put(_, _, _, dossier) inside Store.create,
  Store.write,
  Store.shorten,
  Store.extend,
  Store.rename,
  Store.copy_in {
    every pages: Pages {
      if pages.agree()
          and every Catalog.find returned found {
            found is not some(was) or was.is_zero_past_end(pages)
          } {
        dossier.is_zero_past_end(pages)
      }
    }
  }

// No dossier is removed until the pages that its index leads to have been released, or it has been
// filed under another name.
claim before Catalog.remove(_, _, item) inside Store.delete, Store.rename {
  if Catalog.put called {
    last Catalog.put(_, _, new, filed) returned _ and new != item and store.was_found(item, filed)
  } else {
    last Catalog.find(_, _, sought) returned some(found)
      and sought == item
      and last Blob.discard(dossier, _) returned _
      and dossier == found
  }
}

// Keeps a museum's provenance dossiers in one crash-safe file.
data Options {
  store: cli.File,
  files: cli.File?,  // the folder that --file and --from read from, if not the current one
  command: Command<cli.File>,
}

Options is cli.Cli {
  store as "STORE", files as "--files FOLDER", command as "COMMAND"
}

// Returns the exit code.
fn run(request: Command<cli.File>, paths: Paths) -> u8 {
  // A backup that left anything out says so, and exits with 1.
  claim if succeeds {
    after backup.make returned report {
      (report.left_out.dossiers.is_empty() and not report.left_out.is_catalog_damaged)
        or (result == 1 and any print_findings(named) returned _ { named == report.left_out })
    }
  }

  match request {
    :init => store.initialize(paths.store)
    :session => session.run(paths)
    :create(..)
        | :write(..)
        | :shorten(..)
        | :extend(..)
        | :delete(..)
        | :rename(..)
        | :restore(..) => {
      var writer = Store.open(paths.store), shelf = Shelf.new()
      command.perform(edit writer, edit shelf, request, paths)
      command.commit(edit writer, paths)
    }
    :read(item, offset, length, encoding) => {
      var reader = Reader.open(paths.store)
      dossier = reader.dossier(item)
      command.print_contents(reader.file, dossier, offset, length, encoding)
    }

    // These print after they unlock the store, so that whoever reads them can go on to change it.
    :list => io.write_stdout(listing_of(paths.store))
    :stat(item) => io.write_stdout(statistics_of(paths.store, item))
    :check => io.write_stdout(command.describe_report(audit.check_store(paths.store)))
    :backup(destination) => {
      report = backup.make(paths.store, destination.to.path(), destination.skip_damaged)
      print_findings(report.left_out)
      io.write_stdout(command.describe_backup(report))
      if not report.left_out.is_empty() { return 1 }
    }
  }

  0
}

fn listing_of(path: Path) -> Text { command.listing(Reader.open(path).view()) }

fn statistics_of(path: Path, item: Item) -> Text {
  var reader = Reader.open(path)
  dossier = reader.dossier(item)
  command.statistics(reader.file, dossier)
}

fn print_findings(findings: flaws.Findings) {
  for line in findings.lines() { print_problem(line) }
}

fn print_problem(line: Str) { io.print_error("dossiers: {line}") }  // A log cuts long names.

// cli says of any list that it can be repeated, but a write's sources can't be.
fn print_help(request: cli.Error) {
  for line in request.help { Console.print("{line}".trim_suffix(" (can be repeated)")) }
}

fn main() -> u8 {
  options = cli.read<Options>("dossiers", prints_help: false) catch e {
    if e.reason is not :help { return cli.report(e) }
    print_help(e)
    return 0
  }

  paths = Paths { store: options.store.path(), files: options.files?.path() else "." }
  run(options.command, paths) catch e {
    match e {
      FlawsFound(found) => {
        print_findings(found.findings)
        if found.later_failure is some(message) { print_problem(message) }
        return 1
      }
      else => return io.report(1, "dossiers: {system.unquoted_line("{e}")}")
    }
  }
}
