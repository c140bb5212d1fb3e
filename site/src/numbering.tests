import ./samples { fully_printed, monday, three_colors }

test "a loss at numbering is taken only on the outlook as it is now" {
  // The first leaves a good sheet behind, and the second is short.
  (edition_size, is_unfinished) = each((2, true), (4, false))
  var run = fully_printed(3, edition_size: edition_size)
  if is_unfinished { run.take_back(3, 2) }
  expect number(edit run, Record(run), none, monday) fails :numbering_loss_not_accepted

  earlier = Outlook(run)
  run.note(1, 0, :smudged(true))
  expect number(edit run, Record(run), earlier, monday) fails :numbering_loss_not_accepted
  number(edit run, Record(run), Outlook(run), monday)
  expect run.is_numbered()
}

test "numbering is refused if any sheet or number would differ from the draft" {
  var run = fully_printed(4)
  shown = Record(run)
  match each(0..6) {
    0 => run.note(1, 0, :smudged(true))
    1 => run.note(1, 0, :right(0.1))
    2 => run.set_aside(4, true)
    3 => run.set_remark(2, "Foxed")
    4 => run.add_sheet()
    else => run.revise(three_colors(edition_size: 3))
  }

  expect number(edit run, shown, Outlook(run), monday) fails :draft_changed
}
