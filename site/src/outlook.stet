// Where a run stands, and what it would cost to carve the block now.
import ./matching { is_good, matches_through }
import ./run { Run }
import ./sheet { Sheet }

// A supply is tight if losing one sheet in each of the passes to come would leave too few.
pub type Supply = short(by: Int) | tight(spare: Int) | enough(spare: Int)

pub data Outlook {
  // The good sheets that have the pass on the press, and so would still be good after a carving.
  kept: List<Sheet>,
  // The good sheets that don't have it yet.
  waiting: List<Sheet>,
  // The other sheets that don't have it, which are out of the edition already.
  stragglers: List<Sheet>,
}

pub fn Outlook.new(run: Run) -> Outlook {
  // Every sheet that lacks the pass is listed, and no other is.
  claim every sheet in run.sheets {
    (result.waiting.has(sheet) or result.stragglers.has(sheet)) == not sheet.has_pass(run.surface)
  }

  // The sheets that are counted on are just those that will be good once the block is carved.
  claim result.kept == run.sheets.filter(sheet => is_good_after_carving(sheet, run))

  (plan, surface) = (run.plan, run.surface)

  // No sheet has the next pass yet, since the block hasn't been cut for it.
  prove every sheet in run.sheets { not matches_through(sheet, plan, surface + 2) }
  lacking = run.sheets.filter(sheet => not sheet.has_pass(surface))
  Outlook {
    kept: run.sheets.filter(sheet => matches_through(sheet, plan, surface + 1)),
    waiting: lacking.filter(sheet => is_good(sheet, plan, surface)),
    stragglers: lacking.filter(sheet => not is_good(sheet, plan, surface)),
  }
}

spec fn is_good_after_carving(sheet: Sheet, run: Run) -> Bool {
  is_good(sheet, run.plan, run.surface + 1)
}

pub fn Outlook.good_count(self) -> Int { @kept.size + @waiting.size }

// Judges whether `good_count` sheets will see the edition through the passes after this one.
pub fn supply(run: Run, good_count: Size) -> Supply {
  claim (result is :short(_)) == (good_count < run.plan.edition_size)

  spare = good_count - run.plan.edition_size
  if spare < 0 { return :short(-spare) }
  if spare < run.passes_to_come() { :tight(spare) } else { :enough(spare) }
}
