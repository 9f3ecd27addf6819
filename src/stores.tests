// Helpers for the tests that run the real main on more than one store.
import server/scenarios { CommandResult, read_file_bytes, run_command, write_file }
import ./page { page_size }

// Runs a command that has to succeed, and returns what it prints.
pub fn output(arguments: Str, input: Str = "") -> Text {
  outcome = run_command(arguments, input: input)
  expect outcome == CommandResult { stdout: outcome.stdout }
  outcome.stdout
}

pub fn refused(message: Str) -> CommandResult {
  CommandResult { exit_code: 1, stderr: "dossiers: {message}\n" }
}

pub fn file_bytes(name: Str) -> List<u8> {
  read_file_bytes(name) else panic("there's no such file")
}

pub fn damage_page(name: Str, number: Int) {
  var contents = file_bytes(name)
  contents[number * page_size + 100] ^= 1
  write_file(name, contents)
}

// The urn has pages 2 to 4 and the vase 5 to 7, with each one's index last. Pages 8 and 9 are their
// buckets of the catalog, 10 is its directory, and 11 is the page map.
pub fn make_store(name: Str, owner: Str) {
  var script = ""
  for item in ["urn", "vase"] {
    script.add("create {item}\nwrite {item} 0 --text {owner}\nwrite {item} 8192 --text {item}\n")
  }

  expect output("{name} init") + output("{name} session", "{script}commit\n") == "committed\n"
}

// All that can be asked of a dossier.
pub fn shown(name: Str, item: Str) -> Text {
  output("{name} stat {item}") + output("{name} read {item} --hex")
}
