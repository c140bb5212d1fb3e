import json
import ./samples { carved_twice, fully_printed, monday, pink, three_colors, with_promises, yellow }
import ./sheet { Offset }

const tuesday = monday + 24h

// Three sheets, of which the first two got the yellow before it was carved away.
fn after_first_carving() -> Run {
  var run = Run(three_colors(), 3)
  run.print(1, 0, monday)
  run.print(2, 0, monday)
  run.carve(0)
  run
}

fn Run.passes_on(self, number: Int) -> List<Size> {
  @sheets[number - 1].impressions.map(it => it.pass)
}

test "a sheet can only be given the pass that the block has now" {
  var run = after_first_carving()
  expect run.print(3, 0, tuesday) fails :carved_away(0)
  expect run.print(1, 2, tuesday) fails :not_cut_yet(2)
  run.print(1, 1, tuesday)
  expect run.print(1, 1, tuesday) fails :already_printed
  expect run.print(4, 1, tuesday) fails :no_such_sheet
  expect run.passes_on(1) == [0, 1]
}

test "a sheet that was left behind can still take a later pass" {
  var run = after_first_carving()
  run.print(3, 1, monday)
  expect run.passes_on(3) == [1]
}

test "nothing is printed over wet ink, or on a sheet that's set aside" {
  var run = after_first_carving()
  expect run.print(1, 1, monday + 1h) fails :still_wet
  run.mark_dry(1, monday + 1h)
  run.set_aside(1, true)
  expect run.print(1, 1, monday + 1h) fails :set_aside
  run.set_aside(1, false)
  run.print(1, 1, monday + 1h)
}

test "a pass can be taken back or re-inked only until it's carved away" {
  var run = after_first_carving()
  expect run.take_back(1, 0) fails :carved_away(0)
  expect run.change_ink(1, 0, :ink(pink)) fails :carved_away(0)
  expect run.take_back(1, 1) fails :not_printed
  run.print(1, 1, tuesday)
  run.change_ink(1, 1, :ink(pink))
  expect run.sheets[0].impressions.map(it => it.ink) == [yellow, pink]
  run.take_back(1, 1)
  expect run.passes_on(1) == [0]
}

test "a pass is carved away once, after it's been printed, and the last never is" {
  var run = after_first_carving()
  expect run.carve(0) fails :carved_away(0)
  expect run.carve(1) fails :nothing_printed
  run.print(1, 1, tuesday)
  run.carve(1)
  expect run.carve(2) fails :last_pass
}

test "a pass that a sheet lacks can't be noted or re-inked" {
  var run = after_first_carving()
  expect run.note(3, 0, :drying(2)) fails :not_printed
  expect run.change_ink(1, 1, :ink(pink)) fails :not_printed
}

test "sheets can be added, up to the limit" {
  var run = Run(three_colors(), 199)
  run.add_sheet()
  expect run.sheets[199].number == 200
  expect run.add_sheet() fails :too_many_sheets
}

test "a saved run reads back, unless it breaks the rules" {
  saved = json.encode(after_first_carving())
  expect json.try_decode<Run>(saved) == after_first_carving()
  expect json.try_decode<Run>(saved.replace(`"pass":0`, `"pass":2`)) is none
}

test "the edition takes the best aligned of the sheets that match" {
  var run = fully_printed(5, edition_size: 3)
  run.note(1, 0, :offset(Offset { right: 0.4 }))
  run.note(2, 2, :offset(Offset { down: 0.1 }))
  run.note(3, 1, :smudged(true))
  run.number_edition(tuesday)
  expect run.edition?.positions == [3, 4, 1]
}

test "a spoiled sheet isn't numbered, however it's handled afterward" {
  (pass, spoiled) = (each(0..3), each(Note.smudged(true), Note.down(0.6)))
  var run = fully_printed(2)
  run.note(1, pass, spoiled)
  run.mark_dry(1, monday + 49h)
  run.set_aside(1, true)
  run.set_aside(1, false)
  run.set_remark(1, "Looks better in daylight.")
  run.change_ink(1, 2, :ink(run.plan.passes[2].ink))
  run.note(2, pass, :smudged(false))
  run.add_sheet()
  run.revise(three_colors(edition_size: 3))
  run.number_edition(monday + 72h)
  expect run.edition?.positions == [1]
}

test "the edition can't be numbered before the last pass" {
  var run = after_first_carving()
  expect run.number_edition(tuesday) fails :passes_remain
}

test "a numbered run can't be changed" {
  var run = fully_printed(3)
  run.number_edition(tuesday)
  expect run.take_back(1, 2) fails :numbered
  expect run.note(1, 0, :smudged(true)) fails :numbered
  expect run.number_edition(tuesday) fails :numbered
}

test "a saved edition isn't read if it repeats a sheet or has one that's smudged" {
  var run = fully_printed(3)
  run.number_edition(tuesday)
  saved = json.encode(run)
  expect json.try_decode<Run>(saved) == run
  expect json.try_decode<Run>(saved.replace("[0,1]", "[1,1]")) is none
  expect json.try_decode<Run>(saved.replace(`"is_smudged":false`, `"is_smudged":true`)) is none
}

test "a saved edition isn't read if it's larger than was planned, or smaller than it could be" {
  var run = fully_printed(3)
  run.number_edition(tuesday)
  saved = json.encode(run)
  expect json.try_decode<Run>(saved.replace("[0,1]", "[0,1,2]")) is none
  expect json.try_decode<Run>(saved.replace("[0,1]", "[0]")) is none
}

test "a saved edition isn't read if a proof is missing, unplanned or in the edition too" {
  var run = fully_printed(4)
  run.revise(Plan { ..run.plan, has_bat: true })
  run.number_edition(tuesday)
  saved = json.encode(run)
  expect json.try_decode<Run>(saved) == run
  expect json.try_decode<Run>(saved.replace("[0,1,2]", each("[0,1]", "[0,1,2,3]", "[0,1,1]")))
    is none
}

test "a sheet is kept only for a planned proof, and can be released even once that's dropped" {
  var run = fully_printed(3)
  run.revise(Plan { ..run.plan, has_bat: true })
  expect run.keep(1, :proof(:artists_proof)) fails :proof_not_planned
  run.keep(1, :proof(:bat))
  run.revise(three_colors())
  saved = json.encode(run)
  expect json.try_decode<Run>(saved)?.sheets[0].kept_for == :bat
  expect json.try_decode<Run>(saved.replace(`"bat"`, `"edition"`)) is none
  run.keep(1, none)
  expect run == fully_printed(3)
  run.number_edition(tuesday)
  expect run.keep(1, none) fails :numbered
}

test "a sheet is kept only for a planned number, which a smaller edition can't leave out" {
  var run = fully_printed(3, edition_size: 3)
  expect run.keep(1, :number(4)) fails :number_not_planned(3)
  run.keep(1, :number(3))
  expect run.revise(three_colors(2)) fails :promises_left_out(2, [Promise { wanted: 3, sheet: 1 }])
  run.number_edition(tuesday)
  expect run.keep(2, :number(1)) fails :numbered
}

test "a spoiled sheet holds its number against another" {
  var run = fully_printed(3)
  run.keep(1, :number(2))
  run.note(1, 0, :smudged(true))
  expect run.keep(3, :number(2)) fails :number_taken(2, [1])
}

test "an earlier version's promises stop only a change that would make matters worse" {
  var run = with_promises(fully_printed(4, edition_size: 3), [(1, 2), (2, 2), (3, 9)])
  run.keep(2, :number(2))
  expect run.keep(4, :number(2)) fails :number_taken(2, [1, 2])
  for size in [4, 2] { run.revise(three_colors(size)) }
  expect run.revise(three_colors(1)) fails :promises_left_out(1, [
    Promise { wanted: 2, sheet: 1 },
    Promise { wanted: 2, sheet: 2 },
  ])
}

test "a number and a proof replace each other, and either can be released" {
  var run = fully_printed(3)
  run.revise(Plan { ..run.plan, has_bat: true })
  (free, number, bat) = (copy run, Purpose.number(2), Purpose.proof(:bat))
  for purpose in each([number, bat], [bat, number]) {
    run.keep(1, purpose)
    expect run.sheets[0].purpose() == purpose
  }

  run.keep(1, none)
  expect run == free
}

test "a saved sheet isn't read if it's kept for two things, or for a number that can't be" {
  var run = fully_printed(3)
  run.keep(1, :number(2))
  (saved, field) = (json.encode(run), `"kept_number":`)
  expect json.try_decode<Run>(saved) == run
  damaged = each("0", "201", "2.5", `2,"kept_for":"bat"`)
  expect json.try_decode<Run>(saved.replace("{field}2", "{field}{damaged}")) is none
}

test "a plan can be revised, but not in the passes that have been printed" {
  var run = after_first_carving(), revised = three_colors()
  revised.passes[1].ink = pink
  run.revise(revised)
  run.print(1, 1, tuesday)
  expect run.revise(three_colors()) fails :pass_is_fixed

  revised.passes.pop()
  run.revise(revised)
  expect run.is_on_last_pass()
}

test "a plan can't lose the pass that the block has been cut for" {
  var run = after_first_carving(), shorter = three_colors()
  run.print(1, 1, tuesday)
  run.carve(1)
  shorter.passes.pop()
  expect run.revise(shorter) fails :pass_is_fixed
}

test "a run can end early only after two carvings, while no sheet has the pass on the press" {
  var once = after_first_carving(), twice = carved_twice()
  expect once.end_early(tuesday) fails :cannot_end_early
  twice.print(1, 2, monday + 48h)
  expect twice.end_early(tuesday) fails :cannot_end_early
  twice.take_back(1, 2)
  twice.end_early(tuesday)
  expect twice.plan.passes == three_colors().passes[..2] and twice.edition?.positions == [0, 1]
}

test "a run that ended early takes no pass, and is read back only as a numbered one" {
  var run = carved_twice()
  run.end_early(tuesday)
  expect run.print(4, each(1, 2), monday + 48h) fails :numbered

  saved = json.encode(run)
  expect json.try_decode<Run>(saved) == run
  expect json.try_decode<Run>(saved.replace(`"edition":`, `"unread":`)) is none
  expect json.try_decode<Run>(saved.replace(`"surface":2`, `"surface":3`)) is none
}
