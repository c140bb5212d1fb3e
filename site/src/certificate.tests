import ./plan { Plan }
import ./samples { fully_printed, monday, pink }
import ./words

fn counts_on(it: Certificate) -> Text {
  it.counts.map(count => "{count.size} {words.counted(count)}").join(", ")
}

test "a draft has no certificates, and nor has a run in which no sheet matches" {
  var run = fully_printed(1)
  expect all(run) == []
  run.note(1, 0, :smudged(true))
  run.number_edition(monday)
  expect all(run) == []
}

test "a certificate counts a printed sheet that's set aside, and no blank one" {
  var run = fully_printed(11)
  run.revise(Plan { ..run.plan, has_bat: true, artists_proofs: 1, printers_proofs: 2 })
  run.set_aside(1, true)
  run.note(2, 0, :smudged(true))
  run.take_back(3, 2)
  run.change_ink(4, 2, :ink(pink))
  for _ in 0..2 { run.add_sheet() }
  run.set_aside(13, true)
  run.number_edition(monday)

  expect all(run).map(it => "{it.print.mark()}: {it.print.sheet.number}")
    == ["1/2: 5", "2/2: 6", "B.A.T.: 7", "A/P 1/1: 8", "P/P 1/2: 9", "P/P 2/2: 10"]
  for it in all(run) {
    expect it.total == 11 and it.numbered_at == monday
    expect counts_on(it)
      == "2 in the edition, 1 approved proof (B.A.T.), 1 artist's proof (A/P), "
        + "2 printer's proofs (P/P), 1 extra, 1 variant, 1 state proof, 1 working proof, 1 set aside"
  }
}
