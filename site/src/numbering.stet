// The last step of a run, which makes final the draft that the publisher has been shown.
import ./record { Record }
import ./run { Refusal, Run }

pub fn number(edit run: Run, shown: Record, now: Moment) {
  // Every sheet has the number, the kind and the notes that it was shown with.
  claim if succeeds { run.is_numbered() and Record(run) == shown } else { identical(run, old run) }

  if Record(run) != shown { fail Refusal.draft_changed }
  run.number_edition(now)
}
