// Sorts a run's sheets into the series that are marked, and the rest.
import ./edition
import ./matching { matches }
import ./plan { Plan, Series }
import ./run { Run }
import ./sheet { Purpose, Sheet }

// What a sheet is if it has no mark. One that matches is an extra, unless no proofs are planned.
pub table Kind  | label: Str       | meaning: Str {
  extra         | "Extra"          | "Matches the edition, but every series is full."
  artists_proof | "Artist's proof" | "Matches the edition, which is already full."
  variant       | "Variant"        | "Skipped a pass, or has an ink that wasn't planned."
  state_proof   | "State proof"    | "Stops early, and so shows the block as it once was."
  working_proof | "Working proof"  | "Has every color, but is smudged or out of alignment."
  set_aside     | "Set aside"      | "Was taken out by hand."
  unused        | "Unused"         | "Was never printed."
}

// A print that's marked "A/P 1/2" is `number` 1 `out_of` 2 in the series of artist's proofs.
pub data Marked { series: Series, number: Int, out_of: Int, sheet: Sheet }

pub data Other { kind: Kind, sheet: Sheet }

// The marked prints are in the order of their series, and then of their numbers.
pub data Record { marked: List<Marked>, others: List<Other> }

// Until the run is numbered, this is the record that numbering it now would give.
pub fn Record.new(run: Run) -> Record {
  spec final = run.final_plan()

  // Each series' numbers go from 1 to its size, with no gaps or repeats.
  claim every series: Series {
    prints = result.prints_in(series)
    every at, print in prints { print.number == at + 1 and print.out_of == prints.size }
  }

  // The series come in their order, and there's only ever one B.A.T.
  claim every later, print in result.marked {
    print.number >= 1 and every earlier in 0..later {
      before = result.marked[earlier]
      Int(before.series) < Int(print.series)
        or (before.series == print.series and print.series != :bat and before.number < print.number)
    }
  }

  // Even in a draft, the sheets that match fill each series before any goes to the next.
  spec matching_count = run.sheets.count(sheet => matches(sheet, final))
  claim every series: Series {
    result.prints_in(series).size == share(series, run.plan, matching_count)
  }

  // Only a sheet that matches has a mark, and none has two.
  claim every later, print in result.marked {
    matches(print.sheet, final)
      and every earlier in 0..later { result.marked[earlier].sheet.number != print.sheet.number }
  }

  // A collector gets the promised sheet, if it matches, has no rival and the edition gets that far.
  claim if not run.is_numbered() {
    every sheet in run.sheets {
      if sheet.kept_number is some(wanted)
          and wanted <= min(run.plan.edition_size, matching_count) {
        print = result.marked[wanted - 1]
        (print.series == :edition and print.number == wanted and print.sheet == sheet)
          or not matches(sheet, final)
          or any rival in run.sheets {
            rival.number != sheet.number and rival.kept_number == wanted and matches(rival, final)
          }
      }
    }
  }

  // Once a run is numbered, its record has just the sheets that were chosen, in their order.
  claim if run.edition is some(chosen) {
    result.marked.size == chosen.positions.size
      and every at, print in result.marked { print.sheet == run.sheets[chosen.positions[at]] }
  }

  // Every sheet is either marked or among the others, and none is both.
  claim every sheet in run.sheets {
    result.marked.any(it => it.sheet == sheet) != result.others.any(it => it.sheet == sheet)
  }

  // So no sheet that has any ink is left out of a count, or is in it twice.
  claim result.marked.size + result.others.count(it => it.sheet.has_ink())
    == run.sheets.count(sheet => sheet.has_ink())

  // None of the others is listed twice.
  claim every later, other in result.others {
    every earlier in 0..later { result.others[earlier].sheet.number < other.sheet.number }
  }

  claim every other in result.others { other.kind == kind_of(other.sheet, final) }

  plan = run.final_plan()
  positions = run.edition?.positions else edition.choose(run.sheets, plan)
  left_out = run.sheets.filter(sheet => not positions.has(Size(sheet.number - 1)))
  marked = List.filled_by(positions.size, at => {
    series = plan.series_at(at)
    Marked {
      series,
      number: at - plan.places_before(series) + 1,
      out_of: plan.size_of(series, positions.size),
      sheet: run.sheets[positions[at]],
    }
  })

  prove every series: Series {
    start = min(plan.places_before(series), marked.size)
    marked.filter(it => it.series == series)
      == marked[start..start + plan.size_of(series, marked.size)]
  } by {
    start = min(plan.places_before(series), marked.size)
    series_is_slice(marked, series, start, start + plan.size_of(series, marked.size))
  }

  // The sizes that the marks are out of are the shares that the claims work out.
  prove every series: Series {
    plan.size_of(series, marked.size) == share(series, run.plan, matching_count)
  }

  proof counts_each_once(run.sheets, positions)
  Record { marked, others: left_out.map(sheet => Other { kind: kind_of(sheet, plan), sheet }) }
}

// A series whose prints are all together is that stretch of the list.
proof fn series_is_slice(marked: [Marked], series: Series, start: Int, end: Int) {
  require 0 <= start <= end <= marked.size
  require every at, it in marked { (it.series == series) == (start <= at < end) }
  claim marked.filter(it => it.series == series) == marked[start..end]

  // The filter takes nothing before the stretch, all of it, and nothing after.
  filter_none(marked[..start], it => it.series == series)
  filter_all(marked[start..end], it => it.series == series)
  filter_none(marked[end..], it => it.series == series)
}

// Choosing some printed sheets, none of them twice, leaves just that many fewer.
proof fn counts_each_once(sheets: [Sheet], positions: [Size]) {
  require every at, sheet in sheets { sheet.number == at + 1 }
  require every later, at in positions {
    at < sheets.size
      and sheets[at].has_ink()
      and every earlier in 0..later { positions[earlier] != at }
  }

  claim positions.size + sheets.count(sheet => is_printed_and_left(sheet, positions))
    == sheets.count(sheet => sheet.has_ink())

  last = positions.last() else return
  rest = positions[..positions.size - 1]
  counts_each_once(sheets, rest)
  count_differs_at(
    sheets,
    last,
    it => is_printed_and_left(it, rest),
    it => is_printed_and_left(it, positions),
  )
}

spec fn is_printed_and_left(sheet: Sheet, positions: [Size]) -> Bool {
  sheet.has_ink() and every at in positions { at + 1 != sheet.number }
}

// How many of the sheets that match go to a series. This shares no helper with the code.
spec fn share(series: Series, plan: Plan, matching_count: Int) -> Int {
  in_edition = min(plan.edition_size, matching_count)
  bats = min(Int(plan.has_bat), matching_count - in_edition)
  artists = min(plan.artists_proofs, matching_count - in_edition - bats)
  match series {
    :edition => in_edition
    :bat => bats
    :artists_proof => artists
    :printers_proof => min(plan.printers_proofs, matching_count - in_edition - bats - artists)
  }
}

pub fn Marked.mark(self, over: Str = "/") -> Text {
  match @series {
    :edition => "{@number}{over}{@out_of}"
    :bat => @series.initials
    else => "{@series.initials} {@number}{over}{@out_of}"
  }
}

pub fn Record.prints_in(self, series: Series) -> List<Marked> {
  @marked.filter(print => print.series == series)
}

pub fn Record.mark_on(self, number: Int) -> Text? {
  @marked.first_where(it => it.sheet.number == number)?.mark()
}

// A sheet's mark, or else its kind.
pub fn Record.standing_of(self, number: Int) -> Text {
  if @mark_on(number) is some(mark) { return mark }
  @others.first_where(it => it.sheet.number == number)?.kind.label else ""
}

pub fn Record.sheets_of(self, kind: Kind) -> List<Sheet> {
  @others.filter(other => other.kind == kind).map(other => other.sheet)
}

// The numbers of the sheets that are kept for this, and aren't marked as that.
pub fn kept_in_vain(run: Run, sorted: Record, purpose: Purpose) -> List<Int> {
  claim every sheet in run.sheets {
    result.has(sheet.number)
      == (sheet.purpose() == purpose and every print in sorted.marked {
        print.sheet.number != sheet.number or match purpose {
          :proof(kind) => print.series != kind
          :number(wanted) => print.series != :edition or print.number != wanted
        }
      })
  }

  marked = sorted.marked.filter(print => print.serves(purpose)).map(print => print.sheet.number)
  run.sheets
    .filter(it => it.purpose() == purpose and not marked.has(it.number))
    .map(it => it.number)
}

fn Marked.serves(self, purpose: Purpose) -> Bool {
  match purpose {
    :proof(kind) => @series == kind
    :number(wanted) => @series == :edition and @number == wanted
  }
}

// What any sheet is kept for, in the order of the marks, even if it has left the plan.
pub fn purposes(run: Run) -> List<Purpose> {
  claim every sheet in run.sheets {
    if sheet.purpose() is some(purpose) { result.has(purpose) }
  }

  Set.of(run.sheets.filter_map(sheet => sheet.purpose()))
    .keys()
    .sorted_by(purpose => match purpose {
      :number(wanted) => (Int(Series.edition), Int(wanted))
      :proof(kind) => (Int(kind), 0)
    })
}

fn kind_of(sheet: Sheet, plan: Plan) -> Kind {
  spec count = sheet.impressions.size
  spec is_in_use = count > 0 and not sheet.is_set_aside
  spec has_planned_inks = every at, it in sheet.impressions {
    plan.passes.get(at) is some(planned)
      and it.pass == at
      and it.ink.name == planned.ink.name
      and it.ink.color == planned.ink.color
  }

  spec has_proofs = plan.has_bat or plan.artists_proofs > 0 or plan.printers_proofs > 0

  claim (result == :extra) == (matches(sheet, plan) and has_proofs)
  claim (result == :artists_proof) == (matches(sheet, plan) and not has_proofs)
  claim (result == :set_aside) == sheet.is_set_aside
  claim (result == :unused) == (count == 0 and not sheet.is_set_aside)
  claim (result == :variant) == (is_in_use and not has_planned_inks)
  claim (result == :state_proof) == (is_in_use and has_planned_inks and count < plan.passes.size)

  if sheet.is_set_aside { return :set_aside }
  if sheet.impressions.is_empty() { return :unused }
  if matches(sheet, plan) {
    return if plan.proof_count() > 0 { :extra } else { :artists_proof }
  }

  for at, impression in sheet.impressions {
    if impression.pass != at or impression.ink != plan.passes[at].ink { return :variant }
  }

  if sheet.impressions.size < plan.passes.size { :state_proof } else { :working_proof }
}

// Two runs that differ only in their proofs, and in which sheets are kept, have as large an
// edition.
pub proof fn proofs_never_shrink_edition(plain: Run, other: Run) {
  require other.plan.edition_size == plain.plan.edition_size
    and other.plan.tolerance == plain.plan.tolerance
  require other.final_plan().passes == plain.final_plan().passes
  require other.sheets.size == plain.sheets.size
  require every at, sheet in other.sheets {
    sheet == Sheet { ..plain.sheets[at], kept_for: sheet.kept_for, kept_number: sheet.kept_number }
  }

  claim if Record(plain) returns before {
    if Record(other) returns after {
      after.prints_in(:edition).size == before.prints_in(:edition).size
    }
  }

  prove every at, sheet in other.sheets {
    matches(sheet, other.final_plan()) == matches(plain.sheets[at], plain.final_plan())
  }
}

// Keeping or releasing a sheet, for a number or for a proof, changes the size of no series.
pub proof fn keeping_changes_no_size(before: Run, after: Run) {
  require after.plan == before.plan and after.final_plan() == before.final_plan()
  require after.sheets.size == before.sheets.size
  require every at, sheet in after.sheets {
    sheet == Sheet { ..before.sheets[at], kept_for: sheet.kept_for, kept_number: sheet.kept_number }
  }

  claim if Record(before) returns was {
    if Record(after) returns now {
      every series: Series { now.prints_in(series).size == was.prints_in(series).size }
    }
  }

  prove every at, sheet in after.sheets {
    matches(sheet, after.final_plan()) == matches(before.sheets[at], before.final_plan())
  }
}
