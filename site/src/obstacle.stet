// Why a change to the shelf wasn't made.
import ./run { Refusal, Run }

pub type Obstacle =
  // The print's run doesn't allow it.
  | refused(Refusal)
  // The shelf has that print already, no longer has it, or has a clashing edit to its plan.
  | already_here(here: Run, added: Run)
  | print_is_gone(title: Text)
  | plan_changed
  // This window can save nothing more, whatever the change.
  | out_of_date
