// Backs up a store by entering its dossiers in a new one. Nothing else is carried over, so the copy
// has no free pages, and no trace of what was deleted.
import file_details
import io
import ./audit { PageCounts }
import ./blob { Blob }
import ./catalog { Catalog }
import ./draft
import ./errors { SourceDamaged }
import ./flaws { Findings, Flaw, FlawsFound }
import ./page { Unreadable }
import ./reader { Reader }
import ./store { Store }

pub data Report { dossiers: Int, pages: PageCounts, left_out: Findings }

pub fn make(from: Path, to: Path, skip_damaged: Bool) -> Report {
  // Each dossier that the catalog gave was passed on to be copied, or is reported as left out.
  claim if succeeds {
    last Catalog.salvage returned salvaged
      and last save_copy(_, copied, _) returned _
      and result.left_out.is_catalog_damaged == (salvaged.1 is not none)
      and every entry in salvaged.0 { copied.has(entry) or result.left_out.dossiers.has(entry.0) }
  }

  claim if succeeds and not skip_damaged { result.left_out.is_empty() }

  reader = Reader.open(from) catch Unreadable(bad_page) { fail bad_page.as_damage() }
  view = reader.view()
  if io.exists(to) { fail io.error(to, :exists) }  // This is only to fail before the long part.

  (entries, catalog_flaw) = view.catalog.salvage(view.file)
  if not skip_damaged and catalog_flaw is some(flaw) { fail flaw.as_damage() }

  left_out = Findings { is_catalog_damaged: catalog_flaw is not none }
  copy_sound_dossiers(view.file, entries, to, skip_damaged, left_out)
}

// A weak sector can fail once its dossier has been found sound. The copy then has to start again.
data LateFlaw { item: Text, flaw: Flaw }

fn copy_sound_dossiers(
  source: io.File,
  entries: [(Text, Blob)],
  to: Path,
  skip_damaged: Bool,
  take left_out: Findings,
) -> Report {
  loop {
    // Flaws are found first, so that no page of a dossier that's left out ever reaches the copy.
    sound = audit.sift(source, entries, edit left_out.dossiers)
    if not skip_damaged and not left_out.is_empty() { fail FlawsFound { findings: left_out } }

    pages = save_or_explain(source, sound, to, left_out) catch LateFlaw(late) {
      left_out.dossiers[late.item] = late.flaw
      continue
    }

    return Report { dossiers: sound.size, pages, left_out }
  }
}

// The copy may have its name by the time this fails, so the failure still says what was left out.
fn save_or_explain(
  source: io.File,
  entries: [(Text, Blob)],
  to: Path,
  left_out: Findings,
) -> PageCounts {
  save_copy(source, entries, to) catch e {
    if e is LateFlaw(_) or left_out.is_empty() { fail e }
    fail FlawsFound { findings: left_out, later_failure: "{e}" }
  }
}

fn save_copy(source: io.File, entries: [(Text, Blob)], to: Path) -> PageCounts {
  mode = mode_of_copy(file_details.metadata_of(source).mode)
  draft.save_new(to, mode, (take file) => fill(file, source, entries))
}

fn fill(take file: io.File, source: io.File, entries: [(Text, Blob)]) -> PageCounts {
  var writer = Store.in_empty_file(file)
  for (item, dossier) in entries {
    met = flaws.met_by(() => {
      writer.copy_in(item, source, dossier) catch SourceDamaged(found) { fail found.damage }
    })

    if met is some(flaw) { fail LateFlaw { item, flaw } }
  }

  writer.commit()

  view = writer.view()
  audit.count_pages(view.file, view.entries().map(entry => entry.1))
}

// The copy may not get the store's group, so it's private unless everyone can read the store.
fn mode_of_copy(store_mode: Int) -> Int {
  if (store_mode & 0o044) == 0o044 { 0o600 | (store_mode & 0o066) } else { 0o600 }
}
