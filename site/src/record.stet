// Sorts a run's sheets into the numbered edition, and the proofs and variants.
import ./edition
import ./matching { matches }
import ./plan { Plan }
import ./run { Run }
import ./sheet { Sheet }

// What a sheet is if it's not in the edition.
pub table Kind  | label: Str       | meaning: Str {
  artists_proof | "Artist's proof" | "Matches the edition, which is already full."
  variant       | "Variant"        | "Skipped a pass, or has an ink that wasn't planned."
  state_proof   | "State proof"    | "Stops early, and so shows the block as it once was."
  working_proof | "Working proof"  | "Has every color, but is smudged or out of alignment."
  set_aside     | "Set aside"      | "Was taken out by hand."
  unused        | "Unused"         | "Was never printed."
}

// A print that's marked "3/12" is `number` 3 `out_of` 12.
pub data Numbered { key number: Int, out_of: Int, sheet: Sheet }

pub data Other { kind: Kind, sheet: Sheet }

pub data Record { edition: List<Numbered>, others: List<Other> }

// Until the run is numbered, this is the record that numbering it now would give.
pub fn Record.new(run: Run) -> Record {
  spec final = run.final_plan()

  // The numbers go from 1 to the size of the edition, with no gaps or repeats.
  claim every at, print in result.edition {
    print.number == at + 1 and print.out_of == result.edition.size
  }

  // Even in a draft, the edition has as many sheets as were planned, or all that match.
  claim result.edition.size
    == min(run.plan.edition_size, run.sheets.count(sheet => matches(sheet, final)))

  // Only a sheet that matches has a number, and none has two.
  claim every later, print in result.edition {
    matches(print.sheet, final)
      and every earlier in 0..later { result.edition[earlier].sheet.number != print.sheet.number }
  }

  // Once a run is numbered, its record has just the sheets that were chosen, in their order.
  claim if run.edition is some(chosen) {
    result.edition.size == chosen.positions.size
      and every at, print in result.edition { print.sheet == run.sheets[chosen.positions[at]] }
  }

  // Every sheet is either in the edition or among the others, and none is in both.
  claim every sheet in run.sheets {
    result.edition.any(it => it.sheet == sheet) != result.others.any(it => it.sheet == sheet)
  }

  // None of the others is listed twice.
  claim every later, other in result.others {
    every earlier in 0..later { result.others[earlier].sheet.number < other.sheet.number }
  }

  claim every other in result.others { other.kind == kind_of(other.sheet, final) }

  plan = run.final_plan()
  positions = run.edition?.positions else edition.choose(run.sheets, plan)
  left_out = run.sheets.filter(sheet => not positions.has(Size(sheet.number - 1)))
  Record {
    edition: List.filled_by(positions.size, at => Numbered {
      number: at + 1,
      out_of: positions.size,
      sheet: run.sheets[positions[at]],
    }),
    others: left_out.map(sheet => Other { kind: kind_of(sheet, plan), sheet }),
  }
}

pub fn Numbered.mark(self) -> Text { "{@number}/{@out_of}" }

// A sheet's number in the edition, or else its kind.
pub fn Record.standing_of(self, number: Int) -> Text {
  if @edition.first_where(it => it.sheet.number == number) is some(print) { return print.mark() }
  @others.first_where(it => it.sheet.number == number)?.kind.label else ""
}

pub fn Record.sheets_of(self, kind: Kind) -> List<Sheet> {
  @others.filter(other => other.kind == kind).map(other => other.sheet)
}

fn kind_of(sheet: Sheet, plan: Plan) -> Kind {
  spec count = sheet.impressions.size
  spec is_in_use = count > 0 and not sheet.is_set_aside
  spec has_planned_inks = every at, it in sheet.impressions {
    plan.passes.get(at) is some(planned)
      and it.pass == at
      and it.ink.name == planned.ink.name
      and it.ink.color == planned.ink.color
  }

  claim (result == :artists_proof) == matches(sheet, plan)
  claim (result == :set_aside) == sheet.is_set_aside
  claim (result == :unused) == (count == 0 and not sheet.is_set_aside)
  claim (result == :variant) == (is_in_use and not has_planned_inks)
  claim (result == :state_proof) == (is_in_use and has_planned_inks and count < plan.passes.size)

  if sheet.is_set_aside { return :set_aside }
  if sheet.impressions.is_empty() { return :unused }
  if matches(sheet, plan) { return :artists_proof }
  for at, impression in sheet.impressions {
    if impression.pass != at or impression.ink != plan.passes[at].ink { return :variant }
  }

  if sheet.impressions.size < plan.passes.size { :state_proof } else { :working_proof }
}
