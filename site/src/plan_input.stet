// A plan while it's in its form, where any field may be blank.
import ./color { Color }
import ./plan { DryingTime, Ink, Pass, Passes, Plan, ProofCount, SheetCount, Tolerance }
import ./run { Run }
import ./words

pub data PassInput { key id: Int, name: Text, color: Color, drying: DryingTime? }

pub data PlanInput {
  title: Text,
  artist: Text,
  edition_size: SheetCount?,
  tolerance: Tolerance?,
  passes: List<PassInput>,
  has_bat: Bool,
  artists_proofs: ProofCount?,
  printers_proofs: ProofCount?,
  paper: Text,
  sheet_size: Text,
  printer: Text,
  publisher: Text,
}

pub data Incomplete { message: Text }

pub fn PlanInput.new(from: Plan) -> PlanInput {
  passes = List.filled_by(from.passes.size, id => {
    pass = from.passes[id]
    PassInput { id, name: pass.ink.name, color: pass.ink.color, drying: pass.drying }
  })

  PlanInput {
    title: from.title,
    artist: from.artist,
    edition_size: from.edition_size,
    tolerance: from.tolerance,
    passes,
    has_bat: from.has_bat,
    artists_proofs: from.artists_proofs,
    printers_proofs: from.printers_proofs,
    paper: from.paper,
    sheet_size: from.sheet_size,
    printer: from.printer,
    publisher: from.publisher,
  }
}

// A new pass starts darker than the last, since a block is printed from light to dark.
pub fn PlanInput.add_pass(edit self) {
  last = @passes.last() else panic("a plan always has passes")
  id = 1 + (@passes.map(pass => pass.id).max() else 0)
  @passes.push(PassInput { id, name: "", color: last.color.darker(), drying: last.drying })
}

pub fn PlanInput.to_plan(self) -> Plan {
  if @title.is_blank() { fail Incomplete { message: "Give the print a title." } }
  edition_size = @edition_size else fail Incomplete { message: "Give the size of the edition." }
  tolerance = @tolerance else fail Incomplete { message: "Give the alignment tolerance." }

  var passes = List<Pass>()
  for at, pass in @passes {
    if pass.name.is_blank() {
      fail Incomplete { message: "Name the ink of pass {at + 1}." }
    }

    drying = pass.drying else fail Incomplete { message: "Give the drying time of pass {at + 1}." }
    passes.push(Pass { ink: Ink { name: pass.name.trim(), color: pass.color }, drying })
  }

  Plan {
    title: @title.trim(),
    artist: @artist.trim(),
    edition_size,
    tolerance,
    passes: Passes.of(passes)
      else fail Incomplete { message: "A print has 2 to {plan.max_passes} passes." },
    has_bat: @has_bat,
    artists_proofs: @artists_proofs else fail missing_proofs("artist's"),
    printers_proofs: @printers_proofs else fail missing_proofs("printer's"),
    paper: @paper.trim(),
    sheet_size: @sheet_size.trim(),
    printer: @printer.trim(),
    publisher: @publisher.trim(),
  }
}

// A new print's run, which has to begin with a sheet for every place in every series.
pub fn PlanInput.to_run(self, sheet_count: SheetCount?) -> Run {
  planned = @to_plan()
  if sheet_count is some(count) and count >= planned.sheets_needed() { return Run(planned, count) }
  fail Incomplete { message: words.too_few_sheets(planned) }
}

fn missing_proofs(whose: Str) -> Incomplete {
  Incomplete { message: "Give the number of {whose} proofs, from 0 to {plan.max_proofs}." }
}
