// The record as a table, with a row for each sheet, for the page and for a spreadsheet.
import csv
import fields
import ./matching
import ./plan { Hours, Millimeters, Plan }
import ./record { Record }
import ./run { Run }
import ./sheet { Sheet }
import ./words

pub data Row {
  mark: Text,
  sheet: Int,
  inks: Text,
  worst_offset: Millimeters,
  drying: Hours,
  notes: Text,
}

pub Row is fields.Fields

// The edition comes first, in its order, and then each kind of proof.
pub fn rows(run: Run) -> List<Row> {
  claim every at, print in Record(run).edition {
    result.get(at) is some(it)
      and it.mark == "{at + 1}/{print.out_of}"
      and it.sheet == print.sheet.number
  }

  (sorted, plan) = (Record(run), run.final_plan())
  others = sorted.others.sorted_by(other => Int(other.kind))
  sorted.edition.map(print => row(print.mark(), print.sheet, plan))
    + others.map(other => row(other.kind.label, other.sheet, plan))
}

fn row(mark: Str, sheet: Sheet, plan: Plan) -> Row {
  Row {
    mark,
    sheet: sheet.number,
    inks: sheet.impressions.map(it => it.ink.name).join(", "),
    worst_offset: sheet.worst_offset().distance(),
    drying: Hours.units(sheet.impressions.sum(it => it.notes.drying.units)),
    notes: notes_on(sheet, plan),
  }
}

fn notes_on(sheet: Sheet, plan: Plan) -> Text {
  flaws = matching.flaws(sheet, plan, plan.passes.size)

  // It's no news that an unused sheet missed every pass.
  told = if sheet.impressions.is_empty() { [] } else { words.recorded_flaws(flaws, sheet, plan) }

  (told + [sheet.remark]).join(" ").trim()
}

pub fn to_csv(run: Run) -> Text {
  var out = csv.Writer.for_people(',')
  out.write_row(["Number", "Sheet", "Inks", "Worst alignment (mm)", "Drying (hours)", "Notes"])
  for it in rows(run) {
    // A spreadsheet would take "3/12" for a date.
    mark = it.mark.replace("/", " of ")
    out.write_row([mark, "{it.sheet}", it.inks, "{it.worst_offset}", "{it.drying}", it.notes])
  }

  out.take_text()
}
