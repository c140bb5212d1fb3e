import ./plan { Plan }
import ./samples { monday, numbers, three_colors }

test "the outlook tells the sheets that a carving would cost from those that are lost already" {
  var run = Run(three_colors(), 6)
  for number in 1..=5 { run.print(number, 0, monday) }
  run.carve(0)
  for number in [1, 2, 3] { run.print(number, 1, monday + 24h) }
  run.note(2, 1, :smudged(true))
  run.set_aside(5, true)

  standing = cost(run)
  expect numbers(standing.remaining) == [1, 3]
  expect numbers(standing.left_behind) == [4]
  expect numbers(standing.set_aside) == [5]
  expect numbers(standing.stragglers) == [6]
  expect standing.good_count() == 3
}

test "a sheet that's set aside is listed apart only if it would be good and waiting" {
  var run = Run(three_colors(), 5)
  for number in 1..=4 { run.print(number, 0, monday) }
  run.carve(0)
  for number in [1, 2] { run.print(number, 1, monday + 24h) }
  run.note(4, 0, :smudged(true))
  for number in 2..=5 { run.set_aside(number, true) }

  standing = cost(run)
  expect numbers(standing.set_aside) == [3] and numbers(standing.stragglers) == [4, 5]
  expect standing.good_count() == 1
}

test "a supply is enough once there's a spare for each pass to come" {
  run = Run(three_colors(edition_size: 4), 8)
  expect [3, 4, 5, 6].map(count => supply(run.plan, count, run.passes_to_come()))
    == [:short(1), :tight(0), :tight(1), :enough(2)]
}

test "a costly carving goes ahead only on the outlook as it is now" {
  var run = Run(three_colors(edition_size: 2), 3)
  for number in [1, 2] { run.print(number, 0, monday) }
  expect carve(edit run, 0, none) fails :loss_not_accepted

  one_left_behind = cost(run)
  run.revise(three_colors(edition_size: 3))
  expect carve(edit run, 0, one_left_behind) fails :loss_not_accepted

  also_short = cost(run)
  carve(edit run, 0, also_short)
  expect carve(edit run, 0, also_short) fails :carved_away(0)
}

test "accepting the loss of a proof doesn't accept the loss of a print from the edition" {
  var run = Run(Plan { ..three_colors(edition_size: 2), has_bat: true }, 2)
  for number in [1, 2] { run.print(number, 0, monday) }
  short_of_a_proof = cost(run)
  run.revise(three_colors(edition_size: 3))
  expect cost(run).supply_after == short_of_a_proof.supply_after
  expect carve(edit run, 0, short_of_a_proof) fails :loss_not_accepted
}
