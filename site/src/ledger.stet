// The record as a table, with a row for each sheet, for the page and for a spreadsheet.
import csv
import fields
import ./matching
import ./plan { Hours, Millimeters, Plan }
import ./record { Record }
import ./run { Run }
import ./sheet { Sheet }
import ./words

pub data Row {
  mark: Text,
  sheet: Int,
  inks: Text,
  worst_offset: Millimeters,
  drying: Hours,
  notes: Text,
}

pub Row is fields.Fields

// The series come first, in their order, and then each other kind. `over` is for the "/" in "3/12".
pub fn rows(run: Run, over: Str = "/") -> List<Row> {
  claim every at, print in Record(run).marked {
    result.get(at) is some(it) and it.sheet == print.sheet.number and match print.series {
      :edition => it.mark == "{at + 1}{over}{print.out_of}"
      :bat => it.mark == "B.A.T."
      :artists_proof => it.mark == "A/P {print.number}{over}{print.out_of}"
      :printers_proof => it.mark == "P/P {print.number}{over}{print.out_of}"
    }
  }

  (sorted, plan) = (Record(run), run.final_plan())
  others = sorted.others.sorted_by(other => Int(other.kind))
  sorted.marked.map(print => row(print.mark(over), print.sheet, plan))
    + others.map(other => row(other.kind.label, other.sheet, plan))
}

fn row(mark: Str, sheet: Sheet, plan: Plan) -> Row {
  Row {
    mark,
    sheet: sheet.number,
    inks: sheet.impressions.map(it => it.ink.name).join(", "),
    worst_offset: sheet.worst_offset().distance(),
    drying: Hours.units(sheet.impressions.sum(it => it.notes.drying.units)),
    notes: notes_on(sheet, plan),
  }
}

fn notes_on(sheet: Sheet, plan: Plan) -> Text {
  flaws = matching.flaws(sheet, plan, plan.passes.size)

  // It's no news that an unused sheet missed every pass.
  told = if sheet.impressions.is_empty() { [] } else { words.recorded_flaws(flaws, sheet, plan) }

  (told + [sheet.remark]).join(" ").trim()
}

pub fn to_csv(run: Run) -> Text {
  var out = csv.Writer.for_people(',')
  out.write_row(["Number", "Sheet", "Inks", "Worst alignment (mm)", "Drying (hours)", "Notes"])

  // A spreadsheet would take "3/12" for a date.
  for it in rows(run, over: " of ") {
    out.write_row([it.mark, "{it.sheet}", it.inks, "{it.worst_offset}", "{it.drying}", it.notes])
  }

  out.take_text()
}
