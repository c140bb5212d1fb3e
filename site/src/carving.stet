// What it would cost to carve the block now, and carving it once that's accepted.
import ./matching { is_good, matches_through }
import ./outlook { Outlook, is_good_if_put_back, is_savable, supply }
import ./run { Refusal, Run }
import ./sheet { Sheet }

// Until the carving, the sheets that would remain are printed, and those left behind are waiting.
pub fn cost(run: Run) -> Outlook {
  // Every sheet that lacks the pass is listed, and no other is.
  claim every sheet in run.sheets { lists(result, sheet) == not sheet.has_pass(run.surface) }

  // The sheets that are counted on are just those that will be good once the block is carved.
  claim result.remaining == run.sheets.filter(sheet => is_good_after_carving(sheet, run))

  // The sheets that are called a loss are just those that are good now, and then won't be.
  claim result.left_behind == run.sheets.filter(sheet => is_lost_by_carving(sheet, run))
  claim every sheet in result.stragglers {
    run.sheets.has(sheet) and not is_good(sheet, run.plan, run.surface)
  }

  // No sheet is given up while putting it back would save it.
  claim every sheet in result.stragglers { not is_good_if_put_back(sheet, run) }
  claim result.set_aside == run.sheets.filter(sheet => waits_if_put_back(sheet, run))

  claim result.supply_after == supply(run.plan, result.remaining.size, run.passes_to_come())

  (plan, surface) = (run.plan, run.surface)

  // No sheet has the next pass yet, since the block hasn't been cut for it.
  prove every sheet in run.sheets { not matches_through(sheet, plan, surface + 2) }
  prove every sheet in run.sheets {
    is_lost_by_carving(sheet, run)
      == (is_good(sheet, plan, surface) and not sheet.has_pass(surface))
  }

  lacking = run.sheets.filter(sheet => not sheet.has_pass(surface))
  remaining = run.sheets.filter(sheet => matches_through(sheet, plan, surface + 1))
  Outlook {
    places: plan.places(),
    supply_after: supply(plan, remaining.size, run.passes_to_come()),
    remaining,
    left_behind: run.sheets.filter(
      sheet => is_good(sheet, plan, surface) and not sheet.has_pass(surface)
    ),
    set_aside: run.sheets.filter(
      sheet => sheet.is_set_aside and is_savable(sheet, run) and not sheet.has_pass(surface)
    ),
    stragglers: lacking.filter(sheet => not is_savable(sheet, run)),
  }
}

// The sheets that a carving would leave behind, good or not, and that are kept for something.
pub fn kept_behind(run: Run) -> List<Sheet> {
  claim every sheet in run.sheets {
    result.has(sheet) == (lists(cost(run), sheet) and sheet.purpose() is not none)
  }

  run.sheets.filter(sheet => not sheet.has_pass(run.surface) and sheet.purpose() is not none)
}

// Carves away `pass`, unless that has a cost and `accepted` isn't the cost as it is now.
pub fn carve(edit run: Run, pass: Size, accepted: Outlook?) {
  spec before = old run
  spec is_harmless = not before.sheets.any(sheet => is_lost_by_carving(sheet, before))
    and before.sheets.count(sheet => is_good_after_carving(sheet, before))
      >= before.plan.sheets_needed()
  spec can_carve = pass == before.surface
    and before.has_been_printed()
    and not (before.is_on_last_pass() or before.is_numbered())
  claim succeeds == (can_carve and (is_harmless or accepted == cost(before)))
  claim if succeeds { run.surface == pass + 1 } else { identical(run, before) }

  // A publisher who has accepted nothing loses no good sheet, and can still fill every series.
  claim if succeeds and accepted is none {
    run.sheets.count(sheet => is_good(sheet, run.plan, run.surface)) >= run.plan.sheets_needed()
      and every at, was in before.sheets {
        is_good(run.sheets[at], run.plan, run.surface)
          or not is_good(was, before.plan, before.surface)
      }
  }

  standing = cost(run)
  prove standing.remaining.size
    == before.sheets.count(sheet => is_good_after_carving(sheet, before))
  prove standing.is_costly() == not is_harmless
  if pass == run.surface and standing.needs_accepting(accepted) { fail Refusal.loss_not_accepted }

  run.carve(pass)
}

spec fn lists(it: Outlook, sheet: Sheet) -> Bool {
  it.left_behind.has(sheet) or it.set_aside.has(sheet) or it.stragglers.has(sheet)
}

spec fn is_good_after_carving(sheet: Sheet, run: Run) -> Bool {
  is_good(sheet, run.plan, run.surface + 1)
}

spec fn waits_if_put_back(sheet: Sheet, run: Run) -> Bool {
  sheet.is_set_aside and is_good_if_put_back(sheet, run) and not sheet.has_pass(run.surface)
}

spec fn is_lost_by_carving(sheet: Sheet, run: Run) -> Bool {
  is_good(sheet, run.plan, run.surface) and not is_good_after_carving(sheet, run)
}
