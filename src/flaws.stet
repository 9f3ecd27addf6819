// What's wrong with a store, for the commands that go on past a bad page and report it afterward.
import io
import shlex
import ./page { Damaged, Unreadable }

pub type Flaw = damaged(Damaged) | unreadable(Unreadable)

// Returns the flaw that stopped `read`, if one did. Any other failure is passed on.
pub fn met_by<E>(read: fn() fails Damaged | Unreadable | io.Error | E) -> Flaw? {
  read() catch e {
    match e {
      Damaged(damage) => return :damaged(damage)
      Unreadable(bad_page) => return :unreadable(bad_page)
      else => fail e
    }
  }

  none
}

pub fn Flaw.as_damage(self) -> Damaged {
  match self {
    :damaged(damage) => damage
    :unreadable(bad_page) => bad_page.as_damage()
  }
}

fn Flaw.wording(self) -> Str {
  match self {
    :damaged(_) => "is damaged"
    :unreadable(_) => "can't be read"
  }
}

pub data Findings {
  dossiers: Map<Text, Flaw> = Map(),  // the first flaw that was met in each, by item
  is_catalog_damaged: Bool = false,
}

pub fn Findings.is_empty(self) -> Bool { @dossiers.is_empty() and not @is_catalog_damaged }

// One line for each dossier, in order of name, and then one for the catalog.
pub fn Findings.lines(self) -> List<Text> {
  items = @dossiers.keys().sorted()
  var lines = items.map(item => "the dossier for {shlex.quote(item)} {@dossiers[item].wording()}")
  if @is_catalog_damaged {
    lines.push("part of the catalog is damaged, so dossiers may be missing")
  }

  lines
}

// How a command fails once it has found flaws. If something else then went wrong too, its message
// follows theirs.
pub data FlawsFound { findings: Findings, later_failure: Text? = none }
