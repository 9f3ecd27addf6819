// The rule for a store whose file has been cut short, so that it has lost pages that are in use.
//
// Only a deletion can mend it, by freeing those pages. So `delete` always goes ahead, since it may
// take several. A command with `--replace` gets as far as its deletion, and is refused unless that
// mends the file. Every other command is refused at once, though a session can still commit and
// roll back.
import ./command { Command }
import ./page { Damaged }
import ./store { Store }

// This comes before each command that a writer performs.
pub fn refuse_unless_it_may_mend<Place>(writer: Store, request: Command<Place>) {
  may_delete = match request {
    :delete(_) => true
    :rename(_, _, renaming) => renaming.replace
    :restore(_, restoration) => restoration.replace
    else => false
  }

  if not may_delete { refuse_unless_mended(writer) }
}

// This comes after the deletion of a `--replace`, and before any page is stored, since that could
// lengthen the file and hide the cut. So a restore calls it between its deletion and its copy. A
// rename stores no page, and calls it at its end.
pub fn refuse_unless_mended(writer: Store) {
  if writer.is_cut_short() { fail Damaged { problem: "the file has been cut short" } }
}
