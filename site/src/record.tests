import ./plan { Millimeters, Proof, SheetCount }
import ./samples { fully_printed, monday, numbers, pink, sheet_with, three_colors, with_promises }
import ./sheet { Offset }

test "each sheet that's left out is given the right name" {
  study = three_colors()
  var trial = sheet_with([0, 1, 2]), slipped = sheet_with([0, 1, 2])
  trial.impressions[1].ink = pink
  slipped.impressions[0].notes.offset = Offset { right: 2 }

  expect kind_of(sheet_with([0, 1, 2]), study) == :artists_proof
  expect kind_of(sheet_with([0, 2]), study) == :variant
  expect kind_of(sheet_with([1]), study) == :variant
  expect kind_of(trial, study) == :variant
  expect kind_of(sheet_with([0, 1]), study) == :state_proof
  expect kind_of(slipped, study) == :working_proof
  expect kind_of(Sheet { ..sheet_with([0, 1, 2]), is_set_aside: true }, study) == :set_aside
  expect kind_of(sheet_with([]), study) == :unused
}

test "an ink that differs only in its color, or only in its name, makes a variant" {
  (pass, planned) = (each(0..2), each(sheet_with([0, 1]), sheet_with([0, 1, 2])))
  var tinted = copy planned, renamed = copy planned
  tinted.impressions[pass].ink.color = pink.color
  renamed.impressions[pass].ink.name = pink.name
  expect kind_of(tinted, three_colors()) == :variant
  expect kind_of(renamed, three_colors()) == :variant
}

test "a spoiled sheet leaves no gap, and a short edition is numbered out of its real size" {
  var run = fully_printed(4, edition_size: 4)
  run.note(2, 1, :smudged(true))
  draft = Record(run)
  run.number_edition(monday)

  expect Record(run) == draft
  expect draft.marked.map(it => "{it.mark()} is {it.sheet.number}")
    == ["1/3 is 1", "2/3 is 3", "3/3 is 4"]
  expect numbers(draft.sheets_of(:working_proof)) == [2]
}

fn marks(run: Run) -> Text {
  record = Record(run)
  run.sheets.map(sheet => record.standing_of(sheet.number)).join(", ")
}

test "the sheets that match fill the edition, the B.A.T., the A/Ps and the P/Ps in turn" {
  (count, expected) = each(
    (1, "1/1"),
    (2, "1/2, 2/2"),
    (3, "1/2, 2/2, B.A.T."),
    (4, "1/2, 2/2, B.A.T., A/P 1/1"),
    (6, "1/2, 2/2, B.A.T., A/P 1/2, A/P 2/2, P/P 1/1"),
    (8, "1/2, 2/2, B.A.T., A/P 1/2, A/P 2/2, P/P 1/2, P/P 2/2, Extra"),
  )
  var run = fully_printed(count)
  run.revise(Plan { ..run.plan, has_bat: true, artists_proofs: 2, printers_proofs: 2 })
  expect marks(run) == expected
  run.number_edition(monday)
  expect marks(run) == expected
}

// What may happen to one sheet at one pass.
type Fate = clean | slightly_off | far_off | smudged | other_ink | skipped

fn print_with(edit run: Run, number: Int, fate: Fate) {
  pass = run.surface
  if fate == :skipped { return }
  run.print(number, pass, monday + 24h * pass)
  offset = match fate {
    :slightly_off => Offset { right: 0.3, down: 0.4 }
    :far_off => Offset { right: 0.4, down: 0.4 }
    else => Offset {}
  }

  run.note(number, pass, :offset(offset))
  run.note(number, pass, :smudged(fate == :smudged))
  if fate == :other_ink { run.change_ink(number, pass, :ink(pink)) }
}

test "the edition agrees with a plain model" (
  mishaps: List<(u8, u8, Fate)>,
  size: u8,
  is_early: Bool,
) {
  // The first sheet is always clean, so that there's something to carve away.
  var fates = List.filled(8, [Fate.clean; 3])
  for (at, pass, fate) in mishaps { fates[1 + at % 7][pass % 3] = fate }

  edition_size = 1 + Int(size) % 8
  var run = Run(three_colors(edition_size), 8)
  pass_count = if is_early { 2 } else { 3 }
  for pass in 0..pass_count {
    for at, history in fates { print_with(edit run, at + 1, history[pass]) }
    if pass < 2 { run.carve(pass) }
  }

  draft = Record(run)
  if is_early { run.end_early(monday) } else { run.number_edition(monday) }

  var perfect = List<Int>(), passable = List<Int>()
  for at, history in fates {
    if history[..pass_count].all(it => it is :clean) {
      perfect.push(at + 1)
    } else if history[..pass_count].all(it => it is :clean | :slightly_off) {
      passable.push(at + 1)
    }
  }

  expected = perfect + passable
  record = Record(run)
  expect record == draft
  expect record.marked.map(it => it.sheet.number) == expected[..min(edition_size, expected.size)]
  expect record.sheets_of(:artists_proof).size == max(0, expected.size - edition_size)
}

// A sheet's series are counted from 0 for the edition, so a `kept_for` of 0 is a sheet that's free.
// It may then be kept for a number, and 0 is no number.
data Candidate { offset: Int, is_smudged: Bool, kept_for: Int, kept_number: Int = 0 }

// The rules for who gets which mark, one sheet at a time. This gives the sheets' numbers in each
// series.
fn plain_series(sheets: [Candidate], planned: [Int]) -> List<List<Int>> {
  var best_first = List<Int>()
  for offset in 0..3 {
    for at, it in sheets {
      if it.offset == offset and not it.is_smudged { best_first.push(at) }
    }
  }

  var room = [0; 4], series_of = Map<Int, Int>()
  for _ in best_first {
    if [0, 1, 2, 3].first_where(it => room[it] < planned[it]) is some(series) { room[series] += 1 }
  }

  for at in best_first {
    series = sheets[at].kept_for
    if series == 0 or room[series] == 0 { continue }
    series_of[at] = series
    room[series] -= 1
  }

  var holder_of = Map<Int, Int>()
  for number in 1..=room[0] {
    at = best_first.first_where(it => sheets[it].kept_number == number) else continue
    holder_of[number] = at
    series_of[at] = 0
  }

  room[0] -= holder_of.size
  for at in best_first {
    if series_of.has(at) { continue }
    series = room.find_where(it => it > 0) else break
    series_of[at] = series
    room[series] -= 1
  }

  var all = [0, 1, 2, 3].map(series => best_first.filter(at => series_of.get(at) == series))
  for _, holder in holder_of { all[0].retain(at => at != holder) }
  for number, holder in holder_of { all[0].insert(number - 1, holder) }
  all.map(series => series.map(at => at + 1))
}

// There are only three offsets, so that sheets often tie.
fn candidate(draw: u8) -> Candidate {
  Candidate { offset: draw % 3, is_smudged: draw % 7 == 6, kept_for: draw % 4 }
}

fn planned_sizes(sizes: [u8; 4]) -> List<Int> {
  [1 + Int(sizes[0]) % 8, Int(sizes[1]) % 2, Int(sizes[2]) % 4, Int(sizes[3]) % 4]
}

// Numbers a real run of these sheets, and gives their numbers in each series.
fn real_series(sheets: [Candidate], planned: [Int]) -> List<List<Int>> {
  // Sheets are kept while every kind is planned, and some may then be dropped.
  var run = fully_printed(10, edition_size: 10)
  run.revise(Plan { ..run.plan, has_bat: true, artists_proofs: 1, printers_proofs: 1 })
  for at, it in sheets {
    run.note(at + 1, 1, :right(Millimeters.units(it.offset)))
    run.note(at + 1, 0, :smudged(it.is_smudged))
    if Proof.of(Series.all[it.kept_for]) is some(kind) { run.keep(at + 1, :proof(kind)) }
  }

  run.revise(Plan {
    ..three_colors(planned[0]),
    has_bat: planned[1] == 1,
    artists_proofs: planned[2],
    printers_proofs: planned[3],
  })

  promised = List.filled_by(10, at => (Int(at) + 1, sheets[at].kept_number))
  run = with_promises(
    run,
    promised.filter_map(((number, wanted)) => (number, try SheetCount.of(wanted))),
  )

  draft = Record(run)
  run.number_edition(monday)
  expect Record(run) == draft
  Series.all.map(series => draft.prints_in(series).map(it => it.sheet.number))
}

test "the series agree with a plain model, whatever proofs are planned and kept" (
  draws: [u8; 10],
  sizes: [u8; 4],
) {
  (sheets, planned) = (draws.map(it => candidate(it)), planned_sizes(sizes))
  expect real_series(sheets, planned) == plain_series(sheets, planned)
}

test "they agree when sheets are kept for numbers too, and that changes no series' size" (
  draws: [u8; 10],
  sizes: [u8; 4],
  requests: List<(u8, u8)>,
) {
  (before, planned) = (draws.map(it => candidate(it)), planned_sizes(sizes))
  var sheets = copy before
  for (at, number) in requests {
    sheets[at % 10] = Candidate { ..sheets[at % 10], kept_for: 0, kept_number: 1 + number % 10 }
  }

  series = real_series(sheets, planned)
  expect series == plain_series(sheets, planned)
  expect series.map(it => it.size) == real_series(before, planned).map(it => it.size)
}

test "of the sheets that are kept for one number, the best that matches gets it" {
  var run = with_promises(fully_printed(5, edition_size: 3), [(1, 3), (2, 3), (3, 3), (4, 3)])
  run.note(1, 0, :smudged(true))
  run.note(2, 0, :right(0.1))
  expect marks(run) == "Working proof, Artist's proof, 3/3, 1/3, 2/3"
}

test "a number that a short edition doesn't reach leaves no gap" {
  var run = fully_printed(3, edition_size: 4)
  run.keep(1, :number(4))
  run.keep(2, :number(3))
  expect marks(run) == "1/3, 3/3, 2/3"
}

test "the largest edition can have every number promised" {
  var run = fully_printed(200, edition_size: 200)
  for number in 1..=200 { run.keep(number, :number(201 - number)) }
  run.number_edition(monday)
  expect Record(run).marked.map(it => it.sheet.number) == List.filled_by(200, at => 200 - at)
}
