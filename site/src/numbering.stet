// The last step of a run, which makes final the draft that the publisher has been shown.
import ./matching { is_good, matches }
import ./outlook { Outlook }
import ./record { Record }
import ./run { Refusal, Run }

// Numbers the run, unless its draft isn't `shown`, or that has a cost and `accepted` isn't the
// outlook as it is now.
pub fn number(edit run: Run, shown: Record, accepted: Outlook?, now: Moment) {
  // Every sheet has the number, the kind and the notes that it was shown with.
  claim if succeeds { run.is_numbered() and Record(run) == shown } else { identical(run, old run) }

  // A publisher who has accepted nothing gets a full edition, and leaves no good sheet unfinished.
  claim if succeeds and accepted is none {
    Record(run).edition.size == run.plan.edition_size and every sheet in run.sheets {
      matches(sheet, run.plan) or not is_good(sheet, old run.plan, old run.surface)
    }
  }

  if Record(run) != shown { fail Refusal.draft_changed }
  standing = Outlook(run)
  if standing.is_costly() and accepted != standing { fail Refusal.numbering_loss_not_accepted }
  run.number_edition(now)
}
