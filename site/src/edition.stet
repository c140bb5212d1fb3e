// Which sheets make up the edition.
import json { Json }
import ./matching { matches }
import ./plan { Plan }
import ./sheet { Sheet }

// The sheet at `positions[0]` in the run is number 1 of the edition, and so on.
pub data Edition is Json { positions: List<Size>, numbered_at: Moment }

// Every sheet that's listed matches the plan, and none is listed twice.
pub fn is_sound(positions: [Size], sheets: [Sheet], plan: Plan) -> Bool {
  every later, at in positions {
    at < sheets.size
      and matches(sheets[at], plan)
      and every earlier in 0..later { positions[earlier] != at }
  }
}

// If more sheets match than the edition needs, those that are best aligned are taken. Sheets that
// are equally well aligned stay in their own order.
pub fn choose(sheets: [Sheet], plan: Plan) -> List<Size> {
  claim is_sound(result, sheets, plan)
  claim result.size == min(plan.edition_size, sheets.count(sheet => matches(sheet, plan)))

  var found = List<Size>()
  for at, sheet in sheets {
    if matches(sheet, plan) { found.push(at) }
  }

  found.sort_by(at => sheets[at].worst_offset().squared())
  found.truncate(min(found.size, plan.edition_size))
  found
}
