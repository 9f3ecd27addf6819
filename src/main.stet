import cli
import io
import system
import ./audit
import ./command { Command, Paths }
import ./header
import ./pager { Pager }
import ./session
import ./store { Store }

// Nothing changes the file's contents except through the functions whose claims protect a commit.
claim never uses files except [
  files.read,
  io.open_to_write,
  io.File.lock,
  io.sync_parent,
  header.create_file,
  header.publish,
  header.recover,
  Pager.new,
  Pager.store,
  Pager.roll_back,
]

// The header moves on only together with the page map and the pager's record of what's committed.
claim never uses header.publish except [Pager.commit]
claim never uses Pager.commit except [Store.commit]
claim never uses header.recover except [Store.open]
claim never uses Pager.new except [Store.open]

// Keeps a museum's provenance dossiers in one crash-safe file.
data Options {
  store: cli.File,
  files: cli.File?,  // the folder that `write --file` reads from, if not the current one
  command: Command,
}

Options is cli.Cli {
  store as "STORE", files as "--files FOLDER", command as "COMMAND"
}

fn run(request: Command, paths: Paths) {
  match request {
    :init => store.initialize(paths.store)
    :session => session.run(paths)
    :create(..) | :write(..) | :shorten(..) | :extend(..) | :delete(..) => {
      var writer = Store.open(paths.store)
      command.perform(edit writer, request, paths)
      command.commit(edit writer)
    }
    :read(item, offset, length, encoding) => {
      store.inspect(
        paths.store,
        view => command.print_contents(view, item, offset, length, encoding),
      )
    }

    // These print after they unlock the store, so that whoever reads them can go on to change it.
    :list => io.write_stdout(store.inspect(paths.store, command.listing))
    :stat(item) =>
      io.write_stdout(store.inspect(paths.store, view => command.statistics(view, item)))
    :check => io.write_stdout(command.describe_report(audit.check_store(paths.store)))
  }
}

fn main() -> u8 {
  options = cli.read<Options>("dossiers") catch e { return cli.report(e) }
  paths = Paths { store: options.store.path(), files: options.files?.path() else "." }
  run(options.command, paths) catch e {
    return io.report(1, "dossiers: {system.unquoted_line("{e}")}")
  }

  0
}
