import json
import ./samples { monday, pink, three_colors, yellow }

const tuesday = monday + 24h

// Three sheets, of which the first two got the yellow before it was carved away.
fn after_first_carving() -> Run {
  var run = Run(three_colors(), 3)
  run.print(1, 0, monday)
  run.print(2, 0, monday)
  run.carve(0)
  run
}

fn Run.passes_on(self, number: Int) -> List<Size> {
  @sheets[number - 1].impressions.map(it => it.pass)
}

test "a sheet can only be given the pass that the block has now" {
  var run = after_first_carving()
  expect run.print(3, 0, tuesday) fails :carved_away(0)
  expect run.print(1, 2, tuesday) fails :not_cut_yet(2)
  run.print(1, 1, tuesday)
  expect run.print(1, 1, tuesday) fails :already_printed
  expect run.print(4, 1, tuesday) fails :no_such_sheet
  expect run.passes_on(1) == [0, 1]
}

test "a sheet that was left behind can still take a later pass" {
  var run = after_first_carving()
  run.print(3, 1, monday)
  expect run.passes_on(3) == [1]
}

test "nothing is printed over wet ink, or on a sheet that's set aside" {
  var run = after_first_carving()
  expect run.print(1, 1, monday + 1h) fails :still_wet
  run.mark_dry(1, monday + 1h)
  run.set_aside(1, true)
  expect run.print(1, 1, monday + 1h) fails :set_aside
  run.set_aside(1, false)
  run.print(1, 1, monday + 1h)
}

test "a pass can be taken back or re-inked only until it's carved away" {
  var run = after_first_carving()
  expect run.take_back(1, 0) fails :carved_away(0)
  expect run.change_ink(1, 0, pink) fails :carved_away(0)
  expect run.take_back(1, 1) fails :not_printed
  run.print(1, 1, tuesday)
  run.change_ink(1, 1, pink)
  expect run.sheets[0].impressions.map(it => it.ink) == [yellow, pink]
  run.take_back(1, 1)
  expect run.passes_on(1) == [0]
}

test "a pass is carved away once, after it's been printed, and the last never is" {
  var run = after_first_carving()
  expect run.carve(0) fails :carved_away(0)
  expect run.carve(1) fails :nothing_printed
  run.print(1, 1, tuesday)
  run.carve(1)
  expect run.carve(2) fails :last_pass
}

test "sheets can be added, up to the limit" {
  var run = Run(three_colors(), 199)
  run.add_sheet()
  expect run.sheets[199].number == 200
  expect run.add_sheet() fails :too_many_sheets
}

test "a saved run reads back, unless it breaks the rules" {
  saved = json.encode(after_first_carving())
  expect json.try_decode<Run>(saved) == after_first_carving()
  expect json.try_decode<Run>(saved.replace(`"pass":0`, `"pass":2`)) is none
}
