import ./outlook { Supply }
import ./plan { Pass }
import ./samples { carved_twice, fully_printed, monday, numbers, pink, three_colors }

test "a loss at numbering is taken only on the outlook as it is now" {
  // The first leaves a good sheet behind, and the second is short.
  (edition_size, is_unfinished) = each((2, true), (4, false))
  var run = fully_printed(3, edition_size: edition_size)
  if is_unfinished { run.take_back(3, 2) }
  expect number(edit run, Record(run), false, none, monday) fails :numbering_loss_not_accepted

  earlier = cost(run)
  run.note(1, 0, :smudged(true))
  expect number(edit run, Record(run), false, earlier, monday) fails :numbering_loss_not_accepted
  number(edit run, Record(run), false, cost(run), monday)
  expect run.is_numbered()
}

test "numbering is refused if any sheet or number would differ from the draft" {
  var run = fully_printed(4)
  shown = Record(run)
  match each(0..6) {
    0 => run.note(1, 0, :smudged(true))
    1 => run.note(1, 0, :right(0.1))
    2 => run.set_aside(4, true)
    3 => run.set_remark(2, "Foxed")
    4 => run.add_sheet()
    else => run.revise(three_colors(edition_size: 3))
  }

  expect number(edit run, shown, false, cost(run), monday) fails :draft_changed
}

test "an early ending costs no sheet that the carving has cost already" {
  var run = carved_twice(), longer = three_colors()
  longer.passes.push(Pass { ink: pink, drying: 2 })
  run.revise(longer)
  run.set_aside(3, true)

  standing = cost(run)
  expect [standing.remaining, standing.left_behind, standing.set_aside, standing.stragglers].map(
    numbers
  ) == [[1, 2], [], [3], [4]]
  expect standing.supply_after == Supply.enough(0)
  number(edit run, Record(run), true, none, monday)
  expect run.edition?.positions == [0, 1]
}

test "numbering lists a sheet that's set aside unless it's spoiled, and that costs nothing" {
  var run = fully_printed(5)
  run.take_back(3, 2)
  run.note(5, 2, :smudged(true))
  for number in 3..=5 { run.set_aside(number, true) }
  expect numbers(cost(run).set_aside) == [3, 4] and not cost(run).is_costly()
}

test "a run doesn't end early unless that was chosen, even if the record would be the same" {
  var run = fully_printed(2), longer = three_colors()
  shown = Record(run)
  longer.passes.push(Pass { ink: pink, drying: 2 })
  run.revise(longer)
  run.carve(2)
  expect Record(run) == shown
  expect number(edit run, shown, false, none, monday) fails :draft_changed
}
