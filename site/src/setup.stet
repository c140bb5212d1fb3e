// What the plan's form edits, and how that's saved if another tab has saved since it was opened.
import ./art/picture { Picture }
import ./plan { Plan }

pub data Setup { plan: Plan, picture: Picture }

// A form began as `opened`, and now holds `edited`. This makes its edits to `saved`, or gives none
// if they clash with what has been saved since. The passes count as one part.
pub fn merge(opened: Setup, edited: Setup, saved: Setup) -> Setup? {
  // Nobody's work is lost.
  claim if result is some(it) {
    has_changes(it, opened, edited) and has_changes(it, opened, saved)
  }

  claim if saved == opened { result == edited }
  claim if edited == opened { result == saved }

  (was, ours, theirs) = (opened.plan, edited.plan, saved.plan)
  Setup {
    plan: Plan {
      title: try merge_part(was.title, ours.title, theirs.title),
      artist: try merge_part(was.artist, ours.artist, theirs.artist),
      edition_size: try merge_part(was.edition_size, ours.edition_size, theirs.edition_size),
      tolerance: try merge_part(was.tolerance, ours.tolerance, theirs.tolerance),
      passes: try merge_part(was.passes, ours.passes, theirs.passes),
      has_bat: try merge_part(was.has_bat, ours.has_bat, theirs.has_bat),
      artists_proofs: try merge_part(
        was.artists_proofs, ours.artists_proofs, theirs.artists_proofs,
      ),
      printers_proofs: try merge_part(
        was.printers_proofs, ours.printers_proofs, theirs.printers_proofs,
      ),
      paper: try merge_part(was.paper, ours.paper, theirs.paper),
      sheet_size: try merge_part(was.sheet_size, ours.sheet_size, theirs.sheet_size),
      printer: try merge_part(was.printer, ours.printer, theirs.printer),
      publisher: try merge_part(was.publisher, ours.publisher, theirs.publisher),
    },
    picture: try merge_part(opened.picture, edited.picture, saved.picture),
  }
}

fn merge_part<T: Equal + Copy + Owned>(opened: T, edited: T, saved: T) -> T? {
  if edited == opened or edited == saved { return saved }
  if saved == opened { edited } else { none }
}

// Each part that was changed between `before` and `after` is as `after` has it.
spec fn has_changes(merged: Setup, before: Setup, after: Setup) -> Bool {
  (was, now, both) = (before.plan, after.plan, merged.plan)
  (now.title == was.title or now.title == both.title)
    and (now.artist == was.artist or now.artist == both.artist)
    and (now.edition_size == was.edition_size or now.edition_size == both.edition_size)
    and (now.tolerance == was.tolerance or now.tolerance == both.tolerance)
    and (now.passes == was.passes or now.passes == both.passes)
    and (now.has_bat == was.has_bat or now.has_bat == both.has_bat)
    and (now.artists_proofs == was.artists_proofs or now.artists_proofs == both.artists_proofs)
    and (now.printers_proofs == was.printers_proofs or now.printers_proofs == both.printers_proofs)
    and (now.paper == was.paper or now.paper == both.paper)
    and (now.sheet_size == was.sheet_size or now.sheet_size == both.sheet_size)
    and (now.printer == was.printer or now.printer == both.printer)
    and (now.publisher == was.publisher or now.publisher == both.publisher)
    and (after.picture == before.picture or after.picture == merged.picture)
}
