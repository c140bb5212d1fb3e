// Which sheets make up the edition and its proofs.
import json { Json }
import ./matching { matches }
import ./plan { Plan, Proof }
import ./sheet { Sheet }

// The sheet at `positions[0]` in the run is number 1 of the edition, and so on. After the edition's
// last come the B.A.T., the A/Ps and the P/Ps, and the plan says where each of those begins.
pub data Edition is Json { positions: List<Size>, numbered_at: Moment }

// Every sheet that's listed matches the plan, and none is listed twice.
pub fn is_sound(positions: [Size], sheets: [Sheet], plan: Plan) -> Bool {
  every later, at in positions {
    at < sheets.size
      and matches(sheets[at], plan)
      and every earlier in 0..later { positions[earlier] != at }
  }
}

// Each series of proofs, and each number of the edition, takes the sheets that are kept for it, as
// far as it has room. The best aligned of the rest fill the places that remain.
pub fn choose(sheets: [Sheet], plan: Plan) -> List<Size> {
  claim is_sound(result, sheets, plan)
  claim result.size == min(plan.sheets_needed(), sheets.count(sheet => matches(sheet, plan)))

  // The better aligned of two sheets comes first, unless one has the number that it's kept for, or
  // keeping put them in different series.
  claim every later, second in result {
    every earlier, first in result[..later] {
      is_as_good(first, second, sheets)
        or has_its_number(sheets[first], plan, earlier)
        or has_its_number(sheets[second], plan, later)
        or (plan.series_at(earlier) != plan.series_at(later)
          and (is_as_kept(sheets[first], plan, earlier) or is_as_kept(sheets[second], plan, later)))
    }
  }

  // No sheet that matches is passed over for one that's worse aligned, unless that was kept.
  claim every at, sheet in sheets {
    if matches(sheet, plan) and not result.has(at) {
      every place, chosen in result {
        is_as_good(chosen, at, sheets)
          or is_as_kept(sheets[chosen], plan, place)
          or has_its_number(sheets[chosen], plan, place)
      }
    }
  }

  claim every kind: Proof { respects_keeping(result, kind, sheets, plan) }

  // If the edition reaches a number that sheets which match are kept for, the best of them has it.
  claim every at, sheet in sheets {
    if matches(sheet, plan) and sheet.kept_number is some(wanted) {
      wanted > min(plan.edition_size, result.size)
        or (sheets[result[wanted - 1]].kept_number == wanted
          and is_as_good(result[wanted - 1], at, sheets))
    }
  }

  var pool = rank(sheets, plan)
  spec ranking = pool
  count = pool.size
  kept_bat = take_kept(edit pool, sheets, :bat, plan.size_of(:bat, count))
  kept_artists = take_kept(edit pool, sheets, :artists_proof, plan.size_of(:artists_proof, count))
  kept_printers =
    take_kept(edit pool, sheets, :printers_proof, plan.size_of(:printers_proof, count))
  prove every at in ranking { pool.has(at) or sheets[at].kept_number is none }
  kept_numbers = take_numbered(edit pool, sheets, plan.size_of(:edition, count))
  prove every at in ranking {
    if sheets[at].kept_number is some(wanted) and wanted <= plan.size_of(:edition, count) {
      any it in kept_numbers {
        sheets[it].kept_number == wanted and is_as_good(it, at, sheets)
      }
    }
  }

  edition = fill_edition(kept_numbers, edit pool, sheets, plan.size_of(:edition, count))
  prove every at in ranking {
    if sheets[at].kept_number is some(wanted) and wanted <= edition.size {
      sheets[edition[wanted - 1]].kept_number == wanted
        and is_as_good(edition[wanted - 1], at, sheets)
    }
  }

  bat = fill(kept_bat, edit pool, sheets, plan.size_of(:bat, count))
  artists = fill(kept_artists, edit pool, sheets, plan.size_of(:artists_proof, count))
  printers = fill(kept_printers, edit pool, sheets, plan.size_of(:printers_proof, count))
  spec chosen = edition + bat + artists + printers
  prove every place, it in edition {
    is_kept_at(sheets[it], place)
      or (precedes(it, bat, :bat, sheets)
        and precedes(it, artists, :artists_proof, sheets)
        and precedes(it, printers, :printers_proof, sheets))
  }

  prove every it in bat {
    sheets[it].kept_for == :bat
      or (precedes(it, artists, :artists_proof, sheets)
        and precedes(it, printers, :printers_proof, sheets))
  }

  prove every it in artists {
    sheets[it].kept_for == :artists_proof or precedes(it, printers, :printers_proof, sheets)
  }

  prove is_permutation(chosen + pool, ranking)
  prove is_sound(chosen + pool, sheets, plan)
  prove every at in ranking { chosen.has(at) or pool.has(at) }
  prove every at in pool {
    every place, it in chosen {
      is_as_good(it, at, sheets)
        or is_as_kept(sheets[it], plan, place)
        or has_its_number(sheets[it], plan, place)
    }
  }

  proof keeping_carries_over(chosen, bat, :bat, ranking, sheets, plan)
  proof keeping_carries_over(chosen, artists, :artists_proof, ranking, sheets, plan)
  proof keeping_carries_over(chosen, printers, :printers_proof, ranking, sheets, plan)
  edition + bat + artists + printers
}

// The sheet is kept for the series that this place is in.
spec fn is_as_kept(sheet: Sheet, plan: Plan, place: Size) -> Bool {
  sheet.kept_for is some(kind) and kind == plan.series_at(place)
}

// This place is in the edition, and has the number that the sheet is kept for.
spec fn has_its_number(sheet: Sheet, plan: Plan, place: Size) -> Bool {
  place < plan.edition_size and is_kept_at(sheet, place)
}

fn is_kept_at(sheet: Sheet, place: Size) -> Bool {
  sheet.kept_number is some(wanted) and wanted == place + 1
}

// A kept sheet that matches misses its series only if that's full of kept sheets that are as good.
spec fn respects_keeping(chosen: [Size], kind: Proof, sheets: [Sheet], plan: Plan) -> Bool {
  opaque
  every at, sheet in sheets {
    is_placed = any place, it in chosen { it == at and plan.series_at(place) == kind }
    is_placed or sheet.kept_for != kind or not matches(sheet, plan) or every place, it in chosen {
      if plan.series_at(place) == kind {
        sheets[it].kept_for == kind and is_as_good(it, at, sheets)
      }
    }
  }
}

// What's true of one series is still true once it has been joined to the others.
proof fn keeping_carries_over(
  chosen: [Size],
  series: [Size],
  kind: Proof,
  ranking: [Size],
  sheets: [Sheet],
  plan: Plan,
) {
  spec start = plan.places_before(kind)

  require every at, sheet in sheets { ranking.has(at) or not matches(sheet, plan) }
  require every at in ranking {
    at < sheets.size
      and (series.has(at) or sheets[at].kept_for != kind or every it in series {
        it < sheets.size and sheets[it].kept_for == kind and is_as_good(it, at, sheets)
      })
  }

  require series.size == plan.size_of(kind, chosen.size) and chosen.size <= plan.sheets_needed()
  require every at, it in series { chosen[start + at] == it }

  claim respects_keeping(chosen, kind, sheets, plan)
}

// Of two sheets that are equally well aligned, the earlier in the run counts as the better.
spec fn is_as_good(one: Size, other: Size, sheets: [Sheet]) -> Bool {
  misalignment(sheets[one]) < misalignment(sheets[other])
    or (misalignment(sheets[one]) == misalignment(sheets[other]) and one <= other)
}

// The sheet is as good as each in a series of proofs, apart from those that were kept for it.
spec fn precedes(at: Size, series: [Size], kind: Proof, sheets: [Sheet]) -> Bool {
  every it in series { sheets[it].kept_for == kind or is_as_good(at, it, sheets) }
}

// The best aligned come first.
spec fn is_ranked(positions: [Size], sheets: [Sheet]) -> Bool {
  every later, at in positions {
    at < sheets.size and every earlier in 0..later { is_as_good(positions[earlier], at, sheets) }
  }
}

// Takes from the pool the first sheets that are kept for this kind of proof, as many as have room.
fn take_kept(edit pool: List<Size>, sheets: [Sheet], kind: Proof, room: Size) -> List<Size> {
  proved require is_ranked(pool, sheets)
  claim is_permutation(result + pool, old pool) and is_ranked(pool, sheets)
  claim every at in pool { (old pool).has(at) }
  claim every at in old pool { pool.has(at) or result.has(at) }
  claim result.size <= room
    and every at in result { at < sheets.size and sheets[at].kept_for == kind }
  claim every at in pool {
    if sheets[at].kept_for == kind {
      result.size == room and every it in result { is_as_good(it, at, sheets) }
    }
  }

  var kept = List<Size>(), rest = List<Size>()
  for done, at in pool {
    invariant is_permutation(kept + rest, pool[..done]) and is_ranked(rest, sheets)

    if sheets[at].kept_for == kind and kept.size < room { kept.push(at) } else { rest.push(at) }
  }

  pool = rest
  kept
}

// Takes from the pool the first sheet that's kept for each number, up to the edition's real size.
fn take_numbered(edit pool: List<Size>, sheets: [Sheet], size: Size) -> List<Size> {
  proved require is_ranked(pool, sheets)
  claim is_permutation(result + pool, old pool) and is_ranked(pool, sheets)
  claim every at in pool { (old pool).has(at) }
  claim every at in old pool { pool.has(at) or result.has(at) }
  claim has_distinct_numbers(result, sheets, 0, size)
  claim every at in pool {
    if sheets[at].kept_number is some(wanted) and wanted <= size {
      any it in result {
        sheets[it].kept_number == wanted and is_as_good(it, at, sheets)
      }
    }
  }

  var kept = List<Size>(), rest = List<Size>()
  for done, at in pool {
    invariant is_permutation(kept + rest, pool[..done]) and is_ranked(rest, sheets)

    is_first = sheets[at].kept_number is some(wanted)
      and wanted <= size
      and not kept.any(it => sheets[it].kept_number == wanted)
    if is_first { kept.push(at) } else { rest.push(at) }
  }

  pool = rest
  kept
}

// Each of these is kept for a number of its own, which is above `low` and at most `high`.
spec fn has_distinct_numbers(kept: [Size], sheets: [Sheet], low: Int, high: Int) -> Bool {
  every later, at in kept {
    at < sheets.size
      and sheets[at].kept_number is some(wanted)
      and low < wanted <= high
      and every earlier in 0..later { sheets[kept[earlier]].kept_number != wanted }
  }
}

// Gives each kept sheet its number, and fills the free numbers from the front of the pool.
fn fill_edition(
  take kept: List<Size>,
  edit pool: List<Size>,
  sheets: [Sheet],
  size: Size,
) -> List<Size> {
  proved require is_ranked(pool, sheets) and has_distinct_numbers(kept, sheets, 0, size)
  claim is_permutation(result + pool, old kept + old pool) and result.size == size
  claim is_ranked(pool, sheets)
  claim every at in pool { (old pool).has(at) }
  claim every at in old pool { pool.has(at) or result.has(at) }
  claim every at in old kept {
    sheets[at].kept_number is some(wanted) and result[wanted - 1] == at
  }

  claim every later, at in result {
    is_kept_at(sheets[at], later)
      or ((old pool).has(at)
        and (every left in pool { is_as_good(at, left, sheets) })
        and every earlier, it in result[..later] {
          is_kept_at(sheets[it], earlier) or is_as_good(it, at, sheets)
        })
  }

  var edition = List<Size>()
  for place in 0..size {
    invariant is_permutation(edition + kept + pool, old kept + old pool) and edition.size == place
    invariant has_distinct_numbers(kept, sheets, place, size) and is_ranked(pool, sheets)
    invariant every at in old kept {
      sheets[at].kept_number is some(wanted)
        and if wanted <= place { edition[wanted - 1] == at } else { kept.has(at) }
    }

    found = kept.find_where(it => is_kept_at(sheets[it], place))
    edition.push(if found is some(index) { kept.remove(index) } else { pool.remove(0) })
  }

  edition
}

// Makes a series of proofs up to its size from the front of the pool, and puts it in order.
fn fill(kept: [Size], edit pool: List<Size>, sheets: [Sheet], size: Size) -> List<Size> {
  proved require is_ranked(pool, sheets) and every at in kept { at < sheets.size }
  require kept.size <= size <= kept.size + pool.size
  claim is_permutation(result + pool, kept + old pool) and result.size == size
  claim is_ranked(result, sheets) and is_ranked(pool, sheets)
  claim every at in pool { (old pool).has(at) }
  claim every at in old pool { pool.has(at) or result.has(at) }
  claim every at in kept { result.has(at) }
  claim every at in result {
    kept.has(at)
      or (kept.size < size
        and (old pool).has(at)
        and every left in pool { is_as_good(at, left, sheets) })
  }

  wanted = size - kept.size
  series = kept + pool[..wanted]
  pool.remove_range(0, wanted)
  series.sorted_by(at => (misalignment(sheets[at]), at))
}

// All the sheets that match, with the best aligned first. Those that tie stay in their own order.
fn rank(sheets: [Sheet], plan: Plan) -> List<Size> {
  claim is_sound(result, sheets, plan)
  claim result.size == sheets.count(sheet => matches(sheet, plan))
  claim every at, sheet in sheets { result.has(at) or not matches(sheet, plan) }
  claim every later, at in result {
    every earlier in 0..later { is_as_good(result[earlier], at, sheets) }
  }

  var found = List<Size>()
  for at, sheet in sheets {
    if matches(sheet, plan) { found.push(at) }
  }

  found.sort_by(at => (misalignment(sheets[at]), at))
  found
}

// A sheet is as well aligned as its worst pass.
fn misalignment(sheet: Sheet) -> Int {
  claim every it in sheet.impressions { it.notes.offset.squared() <= result }
  claim result == 0 or any it in sheet.impressions { it.notes.offset.squared() == result }

  sheet.worst_offset().squared()
}
