// Runs the commands on standard input, one to a line, so that several changes can share a commit.
import cli
import error
import io
import shlex
import system
import ./command { Command, Paths }
import ./shelf { Shelf }
import ./store { Store }

// The first line that fails ends the session. Going on would let a later `commit` save only some of
// the changes that were meant to go together.
pub fn run(paths: Paths) {
  // The registrar is told of a commit only once it's done.
  claim before acknowledge() { last command.commit returned _ }
  claim before acknowledge() { acknowledge.calls.size + 1 == command.commit.calls.size }

  // Whatever feeds the session may need the store too, so the lock waits for the first input.
  claim before io.File.lock(_, _, _) { io.Reader.fill returned _ }

  var input = io.stdin()
  _ = input.fill(1)

  var writer = Store.open(paths.store), shelf = Shelf.new(), line_number = 0
  while input.read_line() is some(line) {
    line_number += 1
    {
      match parse(line) {
        :blank => {}
        :perform(request) => command.perform(edit writer, edit shelf, request, paths)
        :rollback => writer.roll_back()
        :commit => {
          command.commit(edit writer, paths)
          acknowledge()
        }
      }
    } catch e {
      Log.line("dossiers: the session stopped at line {line_number}")
      fail e
    }
  }

  if writer.has_changes() {
    fail error.other("the changes after the last commit were discarded")
  }
}

type Line = blank | commit | rollback | perform(Command<Text>)

fn parse(line: [u8]) -> Line {
  words = split_words(line) else fail error.other("a quote or an escape isn't valid")
  match words {
    [] => :blank
    ["commit"] => :commit
    ["rollback"] => :rollback
    else => :perform(cli.parse<Command<Text>>("dossiers", words.map(word => word[..])))
  }
}

// Gives the words the form that arguments have, so a command means the same either way.
fn split_words(line: [u8]) -> List<Text>? {
  // In that form some characters stand for bytes that aren't UTF-8, so no $'…' may make one. With
  // only ASCII left in the line, any that's in a word came from such an escape.
  if line.contains("$'") {
    ascii = line.map(byte => if byte < 128 { byte } else { '_' }).utf8_lossy()
    words = try shlex.split(ascii, skip_comments: true)
    if words.any(word => system.raw_name_bytes(word) != word.bytes) { return none }
  }

  shlex.split(system.decode_file_name(line), skip_comments: true)
}

fn acknowledge() { io.write_stdout("committed\n") }
