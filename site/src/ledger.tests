import ./samples { fully_printed, monday, pink, three_colors }
import ./sheet { Offset }

test "the spreadsheet gives each sheet once, with its own number, inks and notes" {
  var run = fully_printed(5)
  run.note(1, 0, :offset(Offset { right: 0.3, down: 0.4 }))
  run.note(2, 1, :smudged(true))
  run.note(2, 1, :drying(3.5))
  run.note(3, 2, :offset(Offset { down: -0.1 }))
  run.change_ink(4, 2, :ink(pink))
  run.set_remark(5, `The "best", by far`)
  run.add_sheet()
  run.number_edition(monday)

  expect to_csv(run).lines()[1..] == [
    `1 of 2,5,"Yellow, Red, Black",0.00,6.0,"The ""best"", by far"`,
    `2 of 2,3,"Yellow, Red, Black",0.10,6.0,`,
    `Artist's proof,1,"Yellow, Red, Black",0.50,6.0,`,
    `Variant,4,"Yellow, Red, Pink",0.00,6.0,"Pass 3 is in Pink, not the planned Black."`,
    `Working proof,2,"Yellow, Red, Black",0.00,7.5,Pass 2 is smudged.`,
    `Unused,6,,0.00,0.0,`,
  ]
}

test "the spreadsheet lists the series in order, then the extras, then the rest" {
  var run = fully_printed(7, edition_size: 1)
  run.revise(Plan { ..run.plan, has_bat: true, artists_proofs: 2, printers_proofs: 1 })
  run.change_ink(1, 2, :ink(pink))
  run.note(2, 0, :right(0.1))
  expect to_csv(run).lines()[1..].map(line => line.cut('"').0) == [
    "1 of 1,3,",
    "B.A.T.,4,",
    "A/P 1 of 2,5,",
    "A/P 2 of 2,6,",
    "P/P 1 of 1,7,",
    "Extra,2,",
    "Variant,1,",
  ]
}

test "a trial ink is named, unless only its color differs" {
  var run = fully_printed(4)
  run.change_ink(3, 2, :name("black"))
  run.change_ink(4, 2, :color(pink.color))
  expect rows(run)[2..].map(it => it.notes)
    == ["Pass 3 is in black, not the planned Black.", "Pass 3 isn't in the planned ink."]
}

test "a trial ink is named rightly on a sheet that skipped a pass" {
  var run = Run(three_colors(), 2)
  run.print(1, 0, monday)
  run.carve(0)
  run.print(2, 1, monday)
  run.change_ink(2, 1, :ink(pink))
  expect rows(run)[0].notes == "Pass 2 is in Pink, not the planned Red. It missed passes 1 and 3."
}
