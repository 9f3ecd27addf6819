// Helpers for the tests that run the real main on a simulated machine.
import server/scenarios { CommandResult, read_file_bytes, run_command, write_file }
import ../page { page_size }

// Runs a command that has to succeed, and returns what it prints.
pub fn output(arguments: Str, input: Str = "") -> Text {
  outcome = run_command(arguments, input: input)
  expect outcome == CommandResult { stdout: outcome.stdout }
  outcome.stdout
}

pub fn refused(message: Str) -> CommandResult {
  CommandResult { exit_code: 1, stderr: "dossiers: {message}\n" }
}

// Makes a store, and commits these lines of a session to it.
pub fn make_store(name: Str, lines: Str) {
  expect output("{name} init") + output("{name} session", "{lines}\ncommit\n") == "committed\n"
}

pub fn file_bytes(name: Str) -> List<u8> {
  read_file_bytes(name) else panic("there's no such file")
}

pub fn damage_page(name: Str, number: Int) {
  var contents = file_bytes(name)
  contents[number * page_size + 100] ^= 1
  write_file(name, contents)
}

// Damage is one flipped bit, so this flips it back.
pub fn undo_damage(name: Str, number: Int) { damage_page(name, number) }

// All that can be asked of a dossier.
pub fn shown(name: Str, item: Str) -> Text {
  output("{name} stat {item}") + output("{name} read {item} --hex")
}
