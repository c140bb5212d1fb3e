// Whether a sheet matches the plan, and if it doesn't, why not.
import ./plan { Plan }
import ./sheet { Impression, Sheet }

pub type Flaw =
  | set_aside
  | missed(pass: Size)
  | other_ink(pass: Size)
  | misaligned(pass: Size)
  | smudged(pass: Size)

// Whether the sheet has the plan's first `pass_count` passes and no others, each without a flaw.
pub fn matches_through(sheet: Sheet, plan: Plan, pass_count: Int) -> Bool {
  not sheet.is_set_aside
    and sheet.impressions.size == pass_count
    and pass_count <= plan.passes.size
    and every pass, impression in sheet.impressions { is_as_planned(impression, plan, pass) }
}

// Whether the sheet is fit for the edition.
pub fn matches(sheet: Sheet, plan: Plan) -> Bool {
  claim result == (sheet.impressions.size == plan.passes.size and is_flawless(sheet, plan))

  matches_through(sheet, plan, plan.passes.size)
}

// A good sheet can still reach the edition, while the block prints the pass `surface`.
pub fn is_good(sheet: Sheet, plan: Plan, surface: Size) -> Bool {
  claim result == (surface <= sheet.impressions.size <= surface + 1 and is_flawless(sheet, plan))

  matches_through(sheet, plan, surface) or matches_through(sheet, plan, surface + 1)
}

// Nothing is wrong with the sheet as far as it goes. This shares no helper with the code, so that
// a slip in one can't change both.
spec fn is_flawless(sheet: Sheet, plan: Plan) -> Bool {
  limit = plan.tolerance.units
  not sheet.is_set_aside and every at, it in sheet.impressions {
    (right, down) = (it.notes.offset.right.units, it.notes.offset.down.units)
    plan.passes.get(at) is some(planned)
      and it.pass == at
      and it.ink.name == planned.ink.name
      and it.ink.color == planned.ink.color
      and right * right + down * down <= limit * limit
      and not it.notes.is_smudged
  }
}

fn is_as_planned(impression: Impression, plan: Plan, pass: Size) -> Bool {
  impression.pass == pass
    and impression.ink == plan.passes[pass].ink
    and impression.notes.offset.is_within(plan.tolerance)
    and not impression.notes.is_smudged
}

// Lists what's wrong with a sheet, which was due to have the first `passes_due` passes by now.
pub fn flaws(sheet: Sheet, plan: Plan, passes_due: Size) -> List<Flaw> {
  var found: List<Flaw> = if sheet.is_set_aside { [:set_aside] } else { [] }
  for pass, planned in plan.passes {
    impression = sheet.impressions.first_where(it => it.pass == pass) else {
      if pass < passes_due { found.push(:missed(pass)) }
      continue
    }

    if impression.ink != planned.ink { found.push(:other_ink(pass)) }
    if not impression.notes.offset.is_within(plan.tolerance) { found.push(:misaligned(pass)) }
    if impression.notes.is_smudged { found.push(:smudged(pass)) }
  }

  found
}
