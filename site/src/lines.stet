// The board hangs each sheet on one line, which is that of the last pass that it got.
import ./run { Run }
import ./sheet { Sheet }

pub type Line = paper | pass(Size) | aside

// The board's lines, from top to bottom.
pub fn all(run: Run) -> List<Line> {
  [Line.paper] + List.filled_by(run.plan.passes.size, pass => Line.pass(pass)) + [Line.aside]
}

pub fn line_of(sheet: Sheet) -> Line {
  if sheet.is_set_aside { :aside } else { line_after(sheet, sheet.impressions.size) }
}

// Where the sheet hung when it had this many impressions.
fn line_after(sheet: Sheet, count: Size) -> Line {
  if count == 0 { :paper } else { :pass(sheet.impressions[count - 1].pass) }
}

pub fn sheets_on(run: Run, line: Line) -> List<Sheet> {
  run.sheets.filter(sheet => line_of(sheet) == line)
}

// What a publisher means by dropping a sheet on a line. The run may still refuse it.
pub type Intent = stay | set_aside | put_back | print(pass: Size) | take_back(pass: Size)

pub fn intent(sheet: Sheet, to: Line) -> Intent {
  if to == line_of(sheet) { return :stay }
  if to == :aside { return :set_aside }
  if sheet.is_set_aside { return :put_back }
  if sheet.impressions.last() is some(top) {
    if to == line_after(sheet, sheet.impressions.size - 1) { return :take_back(top.pass) }

    // To be blank again, a sheet would have to lose even its first pass.
    if to == :paper { return :take_back(sheet.impressions[0].pass) }
  }

  if to is :pass(pass) { :print(pass) } else { :stay }
}

// Only the pass on the press can be printed or taken back, and nothing moves once it's numbered.
pub fn Intent.suits(self, run: Run) -> Bool {
  if run.is_numbered() { return self == :stay }
  match self {
    :print(pass) | :take_back(pass) => pass == run.surface
    else => true
  }
}
