// How a run would stand after a carving or after numbering, neither of which can be undone.
import ./matching { is_good }
import ./plan { Plan }
import ./run { Run }
import ./sheet { Sheet }

// A supply is tight if losing one sheet in each of the passes to come would leave too few.
pub type Supply = short(by: Int) | tight(spare: Int) | enough(spare: Int)

// `carving.cost` and `numbering.cost` each work one out. To accept a loss is to accept all of this.
pub data Outlook {
  // The sheets that are good now, and still would be.
  remaining: List<Sheet>,
  // The sheets that are good now, and no longer would be.
  left_behind: List<Sheet>,
  // The sheets that are set aside, and could be good if they were put back now but not afterward.
  set_aside: List<Sheet>,
  // The sheets that would never get the latest pass, and are out of the edition already.
  stragglers: List<Sheet>,
  // The planned size of each series, since to be short of a proof isn't to be short of the edition.
  places: List<Size>,
  // How the edition and its proofs would be supplied by the sheets that remain.
  supply_after: Supply,
}

pub fn Outlook.good_count(self) -> Int { @remaining.size + @left_behind.size }

pub fn Outlook.is_costly(self) -> Bool { @supply_after is :short(_) or not @left_behind.is_empty() }

// Whether there's a loss, and `accepted` isn't this very one.
pub fn Outlook.needs_accepting(self, accepted: Outlook?) -> Bool {
  @is_costly() and accepted != self
}

// Whether the sheet is good, or would be if it were put back.
pub fn is_savable(sheet: Sheet, run: Run) -> Bool {
  is_good(Sheet { ..sheet, is_set_aside: false }, run.plan, run.surface)
}

// The same for the claims, apart from the code that they check.
pub spec fn is_good_if_put_back(sheet: Sheet, run: Run) -> Bool {
  is_good(Sheet { ..sheet, is_set_aside: false }, run.plan, run.surface)
}

// Judges whether `good_count` sheets will see every series through the passes to come.
pub fn supply(plan: Plan, good_count: Size, passes_to_come: Int) -> Supply {
  claim (result is :short(_)) == (good_count < plan.sheets_needed())
  claim match result {
    :short(missing) => good_count + missing == plan.sheets_needed()
    :tight(spare) | :enough(spare) => good_count - spare == plan.sheets_needed()
  }

  spare = good_count - plan.sheets_needed()
  if spare < 0 { return :short(-spare) }
  if spare < passes_to_come { :tight(spare) } else { :enough(spare) }
}
