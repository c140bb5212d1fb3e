// Which sheets make up the edition and its proofs.
import json { Json }
import ./matching { matches }
import ./plan { Plan, Proof }
import ./sheet { Sheet }

// The sheet at `positions[0]` in the run is number 1 of the edition, and so on. After the edition's
// last come the B.A.T., the A/Ps and the P/Ps, and the plan says where each of those begins.
pub data Edition is Json { positions: List<Size>, numbered_at: Moment }

// Every sheet that's listed matches the plan, and none is listed twice.
pub fn is_sound(positions: [Size], sheets: [Sheet], plan: Plan) -> Bool {
  every later, at in positions {
    at < sheets.size
      and matches(sheets[at], plan)
      and every earlier in 0..later { positions[earlier] != at }
  }
}

// Each series of proofs takes the sheets that are kept for it, as far as it has room, and the best
// aligned of the rest fill the places that remain.
pub fn choose(sheets: [Sheet], plan: Plan) -> List<Size> {
  claim is_sound(result, sheets, plan)
  claim result.size == min(plan.sheets_needed(), sheets.count(sheet => matches(sheet, plan)))

  // The better aligned of two sheets comes first, unless one is kept for another series than theirs.
  claim every later, second in result {
    every earlier, first in result[..later] {
      misalignment(sheets[first]) <= misalignment(sheets[second])
        or (plan.series_at(earlier) != plan.series_at(later)
          and (is_as_kept(sheets[first], plan, earlier) or is_as_kept(sheets[second], plan, later)))
    }
  }

  // No sheet that matches is passed over for one that's worse aligned, unless that was kept.
  claim every at, sheet in sheets {
    if matches(sheet, plan) and not result.has(at) {
      every place, chosen in result {
        misalignment(sheets[chosen]) <= misalignment(sheet) or is_as_kept(sheets[chosen], plan, place)
      }
    }
  }

  // A kept sheet that matches loses its place only to one that's kept too, and is as well aligned.
  claim every at, sheet in sheets {
    is_placed = any place, chosen in result { chosen == at and is_as_kept(sheet, plan, place) }
    every place, chosen in result {
      if matches(sheet, plan) and is_as_kept(sheet, plan, place) and not is_placed {
        is_as_kept(sheets[chosen], plan, place) and misalignment(sheets[chosen]) <= misalignment(sheet)
      }
    }
  }

  var pool = rank(sheets, plan)
  count = pool.size
  kept_bat = take_kept(edit pool, sheets, :bat, plan.size_of(:bat, count))
  kept_artists = take_kept(edit pool, sheets, :artists_proof, plan.size_of(:artists_proof, count))
  kept_printers = take_kept(edit pool, sheets, :printers_proof, plan.size_of(:printers_proof, count))

  edition = fill([], edit pool, sheets, plan.size_of(:edition, count))
  bat = fill(kept_bat, edit pool, sheets, plan.size_of(:bat, count))
  artists = fill(kept_artists, edit pool, sheets, plan.size_of(:artists_proof, count))
  printers = fill(kept_printers, edit pool, sheets, plan.size_of(:printers_proof, count))
  edition + bat + artists + printers
}

// The sheet is kept for the series that this place is in.
spec fn is_as_kept(sheet: Sheet, plan: Plan, place: Size) -> Bool {
  sheet.kept_for is some(kind) and kind == plan.series_at(place)
}

// Takes from the pool the first sheets that are kept for this kind of proof, as many as have room.
fn take_kept(edit pool: List<Size>, sheets: [Sheet], kind: Proof, room: Size) -> List<Size> {
  var kept = List<Size>(), rest = List<Size>()
  for at in pool {
    if sheets[at].kept_for == kind and kept.size < room { kept.push(at) } else { rest.push(at) }
  }

  pool = rest
  kept
}

// Makes a series up to its size from the front of the pool, and puts it in order.
fn fill(kept: [Size], edit pool: List<Size>, sheets: [Sheet], size: Size) -> List<Size> {
  wanted = size - kept.size
  series = kept + pool[..wanted]
  pool.remove_range(0, wanted)
  series.sorted_by(at => (misalignment(sheets[at]), at))
}

// All the sheets that match, with the best aligned first. Those that tie stay in their own order.
fn rank(sheets: [Sheet], plan: Plan) -> List<Size> {
  claim is_sound(result, sheets, plan)
  claim result.size == sheets.count(sheet => matches(sheet, plan))
  claim every at, sheet in sheets { result.has(at) or not matches(sheet, plan) }
  claim every later, at in result {
    every earlier in 0..later {
      misalignment(sheets[result[earlier]]) <= misalignment(sheets[at])
    }
  }

  var found = List<Size>()
  for at, sheet in sheets {
    if matches(sheet, plan) { found.push(at) }
  }

  found.sort_by(at => misalignment(sheets[at]))
  found
}

// A sheet is as well aligned as its worst pass.
fn misalignment(sheet: Sheet) -> Int {
  claim every it in sheet.impressions { it.notes.offset.squared() <= result }
  claim result == 0 or any it in sheet.impressions { it.notes.offset.squared() == result }

  sheet.worst_offset().squared()
}
