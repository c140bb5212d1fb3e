// Which sheets make up the edition and its proofs.
import json { Json }
import ./matching { matches }
import ./plan { Plan }
import ./sheet { Sheet }

// The sheet at `positions[0]` in the run is number 1 of the edition, and so on. After the edition's
// last come the B.A.T., the A/Ps and the P/Ps, and the plan says where each of those begins.
pub data Edition is Json { positions: List<Size>, numbered_at: Moment }

// Every sheet that's listed matches the plan, and none is listed twice.
pub fn is_sound(positions: [Size], sheets: [Sheet], plan: Plan) -> Bool {
  every later, at in positions {
    at < sheets.size
      and matches(sheets[at], plan)
      and every earlier in 0..later { positions[earlier] != at }
  }
}

// If more sheets match than the plan needs, those that are best aligned are taken. Sheets that
// are equally well aligned stay in their own order.
pub fn choose(sheets: [Sheet], plan: Plan) -> List<Size> {
  claim is_sound(result, sheets, plan)
  claim result.size == min(plan.sheets_needed(), sheets.count(sheet => matches(sheet, plan)))
  claim every later in 1..result.size {
    misalignment(sheets[result[later - 1]]) <= misalignment(sheets[result[later]])
  }

  // No sheet that matches is passed over for one that's worse aligned.
  claim every at, sheet in sheets {
    if matches(sheet, plan) and not result.has(at) {
      every chosen in result { misalignment(sheets[chosen]) <= misalignment(sheet) }
    }
  }

  ranking = rank(sheets, plan)
  ranking[..min(ranking.size, plan.sheets_needed())]
}

// All the sheets that match, with the best aligned first.
fn rank(sheets: [Sheet], plan: Plan) -> List<Size> {
  claim is_sound(result, sheets, plan)
  claim result.size == sheets.count(sheet => matches(sheet, plan))
  claim every at, sheet in sheets { result.has(at) or not matches(sheet, plan) }
  claim every later, at in result {
    every earlier in 0..later {
      misalignment(sheets[result[earlier]]) <= misalignment(sheets[at])
    }
  }

  var found = List<Size>()
  for at, sheet in sheets {
    if matches(sheet, plan) { found.push(at) }
  }

  found.sort_by(at => misalignment(sheets[at]))
  found
}

// A sheet is as well aligned as its worst pass.
fn misalignment(sheet: Sheet) -> Int {
  claim every it in sheet.impressions { it.notes.offset.squared() <= result }
  claim result == 0 or any it in sheet.impressions { it.notes.offset.squared() == result }

  sheet.worst_offset().squared()
}
