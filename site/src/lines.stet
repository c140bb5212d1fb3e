// The board hangs each sheet on one line, which is that of the last pass that it got.
import ./run { Run }
import ./sheet { Sheet }

pub type Line = paper | pass(Size) | aside

// The board's lines, from top to bottom.
pub fn all(run: Run) -> List<Line> {
  [Line.paper] + List.filled_by(run.plan.passes.size, pass => Line.pass(pass)) + [Line.aside]
}

pub fn line_of(sheet: Sheet) -> Line {
  if sheet.is_set_aside { :aside } else { line_after(sheet, sheet.impressions.size) }
}

// Where the sheet hung when it had this many impressions.
fn line_after(sheet: Sheet, count: Size) -> Line {
  if count == 0 { :paper } else { :pass(sheet.impressions[count - 1].pass) }
}

pub fn sheets_on(run: Run, line: Line) -> List<Sheet> {
  run.sheets.filter(sheet => line_of(sheet) == line)
}
