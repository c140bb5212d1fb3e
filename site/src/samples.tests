// Plans and sheets that the tests share.
import json { Json }
import ./color { Color }
import ./plan { Ink, Pass, Passes, Plan, SheetCount }
import ./run { Run }
import ./sheet { Impression, Notes, Offset, Sheet }

pub const yellow = Ink { name: "Yellow", color: Color(0xffdd00) }
pub const red = Ink { name: "Red", color: Color(0xcc2200) }
pub const black = Ink { name: "Black", color: Color(0x111111) }
pub const pink = Ink { name: "Pink", color: Color(0xff99aa) }

pub const monday = Moment.from_seconds(1_800_000_000)

// Yellow, red and black, each of which dries in two hours, to within half a millimeter.
pub fn three_colors(edition_size: SheetCount = 2) -> Plan {
  passes = [yellow, red, black].map(ink => Pass { ink, drying: 2 })
  Plan { title: "Study", artist: "Ada", edition_size, tolerance: 0.5, passes }
}

pub fn impression(pass: Size, ink: Ink, offset: Offset = Offset {}) -> Impression {
  Impression { pass, ink, printed_at: monday, notes: Notes { offset, drying: 2 } }
}

// A sheet that has these passes of `three_colors`, without a flaw.
pub fn sheet_with(passes: [Size]) -> Sheet {
  plan = three_colors()
  Sheet { number: 1, impressions: passes.map(pass => impression(pass, plan.passes[pass].ink)) }
}

pub fn numbers(sheets: [Sheet]) -> List<Int> { sheets.map(sheet => sheet.number) }

// This many passes, in an ink that has this name and needs no drying.
pub fn alike_passes(count: Size, name: Str) -> Passes {
  List.filled(count, Pass { ink: Ink { ..pink, name }, drying: 0 })
}

// A run on its last pass, in which every sheet has every pass.
pub fn printed_run(plan: Plan, sheet_count: SheetCount) -> Run {
  var run = Run(plan, sheet_count)
  for pass in 0..plan.passes.size {
    if pass > 0 { run.carve(pass - 1) }
    for number in 1..=sheet_count { run.print(number, pass, monday + 24h * pass) }
  }

  run
}

// The same, in `three_colors`.
pub fn fully_printed(sheet_count: SheetCount, edition_size: SheetCount = 2) -> Run {
  printed_run(three_colors(edition_size), sheet_count)
}

data SavedRun is Json { plan: Plan, surface: Size, sheets: List<Sheet> }

// Reads a run as earlier versions could save it, with any sheets kept for any numbers.
pub fn with_promises(run: Run, promises: [(Int, SheetCount)]) -> Run {
  var saved = SavedRun { plan: run.plan, surface: run.surface, sheets: run.sheets }
  for (number, wanted) in promises { saved.sheets[number - 1].kept_number = wanted }
  json.decode<Run>(json.encode(saved))
}

// Four sheets, just after the red is carved away. All got the yellow, and the last missed the red.
pub fn carved_twice() -> Run {
  var run = Run(three_colors(), 4)
  for pass in 0..2 {
    for number in 1..=4 - pass { run.print(number, pass, monday + 24h * pass) }
    run.carve(pass)
  }

  run
}
