// Why the engine won't do as it's asked. The failures of a page are in page.stet.
import shlex
import ./page { Damaged }

// A call that's refused changes nothing.
pub type Refusal =
  | missing(item: Text)
  | exists(item: Text)
  | replaces_itself(item: Text)
  | would_grow(item: Text, size: Int)
  | would_shrink(item: Text, size: Int)
  | too_long

pub Refusal is Shown {
  fn text(self) -> Text {
    match self {
      :missing(item) => "there's no dossier for {shlex.quote(item)}"
      :exists(item) => "there's already a dossier for {shlex.quote(item)}"
      :replaces_itself(item) => "the dossier for {shlex.quote(item)} can't replace itself"
      :would_grow(item, size) => "that wouldn't shorten {shlex.quote(item)}, whose size is {size}"
      :would_shrink(item, size) => "that wouldn't extend {shlex.quote(item)}, whose size is {size}"
      :too_long => "a dossier can't be longer than {Int.max_value()} bytes"
    }
  }
}

// The damage is in the store that a dossier was being copied from.
pub data SourceDamaged { damage: Damaged }

pub SourceDamaged is Shown {
  fn text(self) -> Text { "{@damage}" }
}

// The store's name no longer leads to the file that the writer opened.
pub data Moved {}

pub Moved is Shown {
  fn text(self) -> Text { "the store was moved or replaced, so nothing was committed" }
}
