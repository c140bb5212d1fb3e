// Where a run stands, and what it would cost to carve the block now.
import ./matching { is_good, matches_through }
import ./plan { Series }
import ./run { Refusal, Run }
import ./sheet { Sheet }

// A supply is tight if losing one sheet in each of the passes to come would leave too few.
pub type Supply = short(by: Int) | tight(spare: Int) | enough(spare: Int)

pub data Outlook {
  // The good sheets that have the pass on the press, and so would still be good after a carving.
  kept: List<Sheet>,
  // The good sheets that don't have it yet.
  waiting: List<Sheet>,
  // The sheets that are set aside, and would be good and waiting if they were put back. Numbering
  // adds those that would match.
  set_aside: List<Sheet>,
  // The other sheets that don't have it, which are out of the edition already.
  stragglers: List<Sheet>,
  // The planned size of each series, since to be short of a proof isn't to be short of the edition.
  places: List<Size>,
  // How the edition and its proofs would be supplied by the sheets that are kept.
  supply_after: Supply,
}

pub fn Outlook.new(run: Run) -> Outlook {
  // Every sheet that lacks the pass is listed, and no other is.
  claim every sheet in run.sheets { result.lists(sheet) == not sheet.has_pass(run.surface) }

  // The sheets that are counted on are just those that will be good once the block is carved.
  claim result.kept == run.sheets.filter(sheet => is_good_after_carving(sheet, run))

  // The sheets that are called a loss are just those that are good now, and then won't be.
  claim result.waiting == run.sheets.filter(sheet => is_lost_by_carving(sheet, run))
  claim every sheet in result.stragglers {
    run.sheets.has(sheet) and not is_good(sheet, run.plan, run.surface)
  }

  // No sheet is given up while putting it back would save it.
  claim every sheet in result.stragglers { not is_good_if_put_back(sheet, run) }
  claim result.set_aside == run.sheets.filter(sheet => waits_if_put_back(sheet, run))

  claim result.supply_after == supply(run, result.kept.size)

  (plan, surface) = (run.plan, run.surface)

  // No sheet has the next pass yet, since the block hasn't been cut for it.
  prove every sheet in run.sheets { not matches_through(sheet, plan, surface + 2) }
  prove every sheet in run.sheets {
    is_lost_by_carving(sheet, run)
      == (is_good(sheet, plan, surface) and not sheet.has_pass(surface))
  }

  lacking = run.sheets.filter(sheet => not sheet.has_pass(surface))
  kept = run.sheets.filter(sheet => matches_through(sheet, plan, surface + 1))
  Outlook {
    places: Series.all.map(series => plan.places_in(series)),
    supply_after: supply(run, kept.size),
    kept,
    waiting: run.sheets.filter(
      sheet => is_good(sheet, plan, surface) and not sheet.has_pass(surface)
    ),
    set_aside: run.sheets.filter(
      sheet => sheet.is_set_aside and is_savable(sheet, run) and not sheet.has_pass(surface)
    ),
    stragglers: lacking.filter(sheet => not is_savable(sheet, run)),
  }
}

// The sheets that a carving would leave behind, good or not, and that are kept for something.
pub fn kept_behind(run: Run) -> List<Sheet> {
  claim every sheet in run.sheets {
    result.has(sheet) == (Outlook(run).lists(sheet) and sheet.purpose() is not none)
  }

  run.sheets.filter(sheet => not sheet.has_pass(run.surface) and sheet.purpose() is not none)
}

// Whether the sheet is good, or would be if it were put back.
pub fn is_savable(sheet: Sheet, run: Run) -> Bool {
  is_good(Sheet { ..sheet, is_set_aside: false }, run.plan, run.surface)
}

spec fn Outlook.lists(self, sheet: Sheet) -> Bool {
  @waiting.has(sheet) or @set_aside.has(sheet) or @stragglers.has(sheet)
}

spec fn is_good_after_carving(sheet: Sheet, run: Run) -> Bool {
  is_good(sheet, run.plan, run.surface + 1)
}

spec fn is_good_if_put_back(sheet: Sheet, run: Run) -> Bool {
  is_good(Sheet { ..sheet, is_set_aside: false }, run.plan, run.surface)
}

spec fn waits_if_put_back(sheet: Sheet, run: Run) -> Bool {
  sheet.is_set_aside and is_good_if_put_back(sheet, run) and not sheet.has_pass(run.surface)
}

spec fn is_lost_by_carving(sheet: Sheet, run: Run) -> Bool {
  is_good(sheet, run.plan, run.surface) and not is_good_after_carving(sheet, run)
}

pub fn Outlook.good_count(self) -> Int { @kept.size + @waiting.size }

pub fn Outlook.is_costly(self) -> Bool { @supply_after is :short(_) or not @waiting.is_empty() }

// Carves away `pass`, unless that has a cost and `accepted` isn't the outlook as it is now.
pub fn carve(edit run: Run, pass: Size, accepted: Outlook?) {
  spec before = old run
  spec is_harmless = not before.sheets.any(sheet => is_lost_by_carving(sheet, before))
    and before.sheets.count(sheet => is_good_after_carving(sheet, before))
      >= before.plan.sheets_needed()
  spec can_carve = pass == before.surface
    and before.has_been_printed()
    and not (before.is_on_last_pass() or before.is_numbered())
  claim succeeds == (can_carve and (is_harmless or accepted == Outlook(before)))
  claim if succeeds { run.surface == pass + 1 } else { identical(run, before) }

  // A publisher who has accepted nothing loses no good sheet, and can still fill every series.
  claim if succeeds and accepted is none {
    run.sheets.count(sheet => is_good(sheet, run.plan, run.surface)) >= run.plan.sheets_needed()
      and every at, was in before.sheets {
        is_good(run.sheets[at], run.plan, run.surface)
          or not is_good(was, before.plan, before.surface)
      }
  }

  standing = Outlook(run)
  prove standing.kept.size == before.sheets.count(sheet => is_good_after_carving(sheet, before))
  prove standing.is_costly() == not is_harmless
  if pass == run.surface and standing.is_costly() and accepted != standing {
    fail Refusal.loss_not_accepted
  }

  run.carve(pass)
}

// Judges whether `good_count` sheets will see every series through the passes after this one.
pub fn supply(run: Run, good_count: Size) -> Supply {
  claim (result is :short(_)) == (good_count < run.plan.sheets_needed())
  claim match result {
    :short(missing) => good_count + missing == run.plan.sheets_needed()
    :tight(spare) | :enough(spare) => good_count - spare == run.plan.sheets_needed()
  }

  spare = good_count - run.plan.sheets_needed()
  if spare < 0 { return :short(-spare) }
  if spare < run.passes_to_come() { :tight(spare) } else { :enough(spare) }
}
