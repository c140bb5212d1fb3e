// The two prints that a first visit finds. They're made by the same steps as any other run.
import ./color { Color }
import ./plan { DryingTime, Ink, Pass, Plan }
import ./run { Run }
import ./sheet { Offset, Shift }
import ./shelf { Shelf }

pub fn first_shelf(now: Moment) -> Shelf {
  Shelf([(:heron, heron(now)), (:lighthouse, lighthouse(now))]) catch _ {
    panic("an example breaks the rules")
  }
}

pub const sunset_passes = [
  pass("Straw", 0xf6d57a, 12),
  pass("Apricot", 0xec9468, 18),
  pass("Verdigris", 0x5f9c9a, 24),
  pass("Deep teal", 0x2a566d, 24),
  pass("Blue black", 0x1a2030, 48),
]

const harbor_passes = [
  pass("Lamplight", 0xf7e3a1, 12),
  pass("Sea glass", 0x9cc9c8, 18),
  pass("Cerulean", 0x3f7fa6, 24),
  pass("Indigo", 0x1b2a4e, 36),
]

fn pass(name: Str, rgb: u32, drying: DryingTime) -> Pass {
  Pass { ink: Ink { name, color: Color(rgb) }, drying }
}

// This one is halfway through its fourth pass.
fn heron(now: Moment) -> Run {
  plan = Plan {
    title: "Heron at Dusk",
    artist: "Mara Lindqvist",
    edition_size: 10,
    tolerance: 0.5,
    passes: sunset_passes,
  }

  var run = Run(plan, 16)
  print_sheets(edit run, 16, now - 240h)
  run.carve(0)
  print_sheets(edit run, 16, now - 168h)
  run.note(11, 1, :smudged(true))
  run.carve(1)
  print_sheets(edit run, 15, now - 96h)
  run.set_remark(16, "Slipped behind the rack, and was found after the carving.")
  run.change_ink(7, 2, :ink(Ink { name: "Heather", color: Color(0xa0709b) }))
  run.set_remark(7, "A trial, for a warmer evening.")
  run.carve(2)
  print_sheets(edit run, 8, now - 5h)
  misalign(edit run, 3, Offset { right: 1.2, down: -0.9 })
  run
}

// This one is finished and numbered.
fn lighthouse(now: Moment) -> Run {
  plan = Plan {
    title: "Harbor Light",
    artist: "Tomas Okafor",
    edition_size: 8,
    tolerance: 0.4,
    passes: harbor_passes,
  }

  var run = Run(plan, 14)
  print_sheets(edit run, 14, now - 960h)
  run.carve(0)
  print_sheets(edit run, 13, now - 888h)
  run.carve(1)
  print_sheets(edit run, 12, now - 816h)
  run.change_ink(5, 2, :ink(Ink { name: "Ember", color: Color(0xd4603f) }))
  run.carve(2)
  print_sheets(edit run, 12, now - 744h)
  misalign(edit run, 9, Offset { right: -1.1, down: 0.6 })
  run.number_edition(now - 600h)
  run
}

// Prints the first `count` sheets, a few minutes apart and each a hair off the marks.
fn print_sheets(edit run: Run, count: Int, start: Moment) {
  pass = run.surface
  for number in 1..=count {
    run.print(number, pass, start + 7m * number)
    seed = number * 7 + pass * 3
    reach = 1 + number % 5
    misalign(edit run, number, Offset { right: hair(seed, reach), down: hair(seed * 3, reach) })
  }
}

fn hair(seed: Int, reach: Int) -> Shift { plan.Millimeters.units((seed % 11 - 5) * reach) }

fn misalign(edit run: Run, number: Int, offset: Offset) {
  run.note(number, run.surface, :offset(offset))
}
