// The last step of a run, which makes final the draft that the publisher has been shown.
import ./matching { is_good, matches }
import ./outlook { Outlook, is_good_if_put_back, is_savable, supply }
import ./plan { Series }
import ./record { Record }
import ./run { Refusal, Run }

// What it would cost to number the run now.
pub fn cost(run: Run) -> Outlook {
  spec final = run.final_plan()

  // The sheets that are counted on are just those that match, and the loss is the other good ones.
  claim result.remaining == run.sheets.filter(sheet => matches(sheet, final))
  claim result.left_behind == run.sheets.filter(
    sheet => is_good(sheet, run.plan, run.surface) and not matches(sheet, final)
  )

  // An early ending loses no good sheet, since those have all the passes that are carved away.
  claim if run.can_end_early() { result.left_behind.is_empty() }

  // The sheets that are set aside are listed just if they'd be good when put back, finished or not.
  claim every sheet in run.sheets {
    result.set_aside.has(sheet) == (sheet.is_set_aside and is_good_if_put_back(sheet, run))
  }

  // No sheet is given up while putting it back would save it.
  claim every sheet in result.stragglers {
    run.sheets.has(sheet)
      and not (sheet.has_pass(run.surface)
        or is_good(sheet, run.plan, run.surface)
        or is_good_if_put_back(sheet, run))
  }

  // Every other sheet that lacks the last pass is listed as out of the edition.
  claim if run.can_end_early() or run.is_on_last_pass() {
    every sheet in run.sheets {
      result.stragglers.has(sheet)
        == not (sheet.has_pass(final.passes.size - 1) or is_good_if_put_back(sheet, run))
    }
  }

  claim result.supply_after == supply(run.plan, result.remaining.size, 0)

  plan = run.final_plan()
  latest_pass = if run.can_end_early() { run.surface - 1 } else { run.surface }
  remaining = run.sheets.filter(sheet => matches(sheet, plan))
  Outlook {
    places: plan.places(),
    // No pass is to come, so no sheet need be spare.
    supply_after: supply(plan, remaining.size, 0),
    remaining,
    left_behind: run.sheets.filter(
      sheet => is_good(sheet, run.plan, run.surface) and not matches(sheet, plan)
    ),
    set_aside: run.sheets.filter(sheet => sheet.is_set_aside and is_savable(sheet, run)),
    stragglers: run.sheets.filter(
      sheet => not (sheet.has_pass(latest_pass) or is_savable(sheet, run))
    ),
  }
}

// Numbers the run, unless its draft isn't `shown`, or that has a cost and `accepted` isn't the cost
// as it is now. `is_early` is whether the publisher chose to end the run early.
pub fn number(edit run: Run, shown: Record, is_early: Bool, accepted: Outlook?, now: Moment) {
  spec before = old run
  spec final = before.final_plan()
  spec is_harmless = before.sheets.count(sheet => matches(sheet, final)) >= final.sheets_needed()
    and every sheet in before.sheets {
      matches(sheet, final) or not is_good(sheet, before.plan, before.surface)
    }

  spec can_number = if is_early {
    before.can_end_early()
  } else {
    before.is_on_last_pass() and before.has_been_printed() and not before.is_numbered()
  }

  claim succeeds
    == (can_number and shown == Record(before) and (is_harmless or accepted == cost(before)))

  // Every sheet has the number, the kind and the notes that it was shown with.
  claim if succeeds { run.is_numbered() and Record(run) == shown } else { identical(run, before) }

  // No pass is dropped from the plan unless the publisher chose that.
  claim is_early or run.plan == before.plan

  // A publisher who has accepted nothing gets every series in full, and leaves no good sheet
  // unfinished.
  claim if succeeds and accepted is none {
    every series: Series {
      Record(run).prints_in(series).size == before.plan.places_in(series)
    }
  }

  claim if succeeds and accepted is none {
    every sheet in run.sheets {
      matches(sheet, run.plan) or not is_good(sheet, before.plan, before.surface)
    }
  }

  if run.is_numbered() { fail Refusal.numbered }
  if Record(run) != shown or run.can_end_early() != is_early { fail Refusal.draft_changed }
  if cost(run).needs_accepting(accepted) { fail Refusal.numbering_loss_not_accepted }
  if is_early { run.end_early(now) } else { run.number_edition(now) }
}
