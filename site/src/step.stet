// What the publisher does to a run, as a value that can be kept and applied again.
import ./carving
import ./numbering
import ./outlook { Outlook }
import ./record { Record }
import ./run { Run, respects_carving }
import ./sheet { Impression, InkNote, Note, Purpose }

pub type Step =
  | add_sheet
  // Those of the sheets that are in `wet` are marked dry first.
  | print(numbers: List<Int>, pass: Size, wet: List<Int>)
  | take_back(number: Int, pass: Size)
  // Each sheet's number, and the pass that was shown on top of it.
  | mark_dry(sheets: List<(Int, Size?)>)
  | set_aside(number: Int, is_set_aside: Bool)
  | note(number: Int, pass: Size, entered: Note)
  | change_ink(number: Int, pass: Size, entered: InkNote)
  | set_remark(number: Int, remark: Text)
  | keep(number: Int, purpose: Purpose?)
  | carve(pass: Size, accepted: Outlook?)
  | number(shown: Record, is_early: Bool, accepted: Outlook?)

// The step that marks these sheets dry, as this run shows them.
pub fn Step.drying(run: Run, numbers: [Int]) -> Step {
  :mark_dry(numbers.map(number => (number, top_pass(run, number))))
}

pub fn Step.apply(self, edit run: Run, now: Moment) {
  claim if old run.is_numbered() { run == old run } else { respects_carving(old run, run) }

  match self {
    :add_sheet => run.add_sheet()
    :print(numbers, pass, wet) => dry_and_print(edit run, wet, numbers, pass, now)
    :take_back(number, pass) => run.take_back(number, pass)
    :mark_dry(sheets) => mark_dry(edit run, sheets, now)
    :set_aside(number, is_set_aside) => run.set_aside(number, is_set_aside)
    :note(number, pass, entered) => run.note(number, pass, entered)
    :change_ink(number, pass, entered) => run.change_ink(number, pass, entered)
    :set_remark(number, remark) => run.set_remark(number, remark)
    :keep(number, purpose) => run.keep(number, purpose)
    :carve(pass, accepted) => carving.carve(edit run, pass, accepted)
    :number(shown, is_early, accepted) => numbering.number(edit run, shown, is_early, accepted, now)
  }
}

// Fails as `apply` would, and changes nothing.
pub fn Step.try_on(self, run: Run, now: Moment) {
  claim never uses Storage.set

  var trial = copy run
  @apply(edit trial, now)
}

// If this step enters something in a field, gives the one that would enter what the run has there.
pub fn Step.entry_in(self, run: Run) -> Step? {
  match self {
    :note(number, pass, entered) => {
      :note(number, pass, entered.as_in((try impression(run, number, pass)).notes))
    }
    :change_ink(number, pass, entered) => {
      :change_ink(number, pass, entered.as_in((try impression(run, number, pass)).ink))
    }
    :set_remark(number, _) => :set_remark(number, (try run.sheet(number)).remark)
    :keep(number, _) => :keep(number, (try run.sheet(number)).purpose())
    else => none
  }
}

fn impression(run: Run, number: Int, pass: Size) -> Impression? {
  (try run.sheet(number)).impressions.first_where(it => it.pass == pass)
}

fn top_pass(run: Run, number: Int) -> Size? { run.sheet(number)?.impressions.last()?.pass }

// It's the pass that was shown that's dry, and not one that another tab has printed over it.
fn mark_dry(edit run: Run, sheets: [(Int, Size?)], now: Moment) {
  claim if old run.is_numbered() { run == old run } else { respects_carving(old run, run) }

  for (number, pass) in sheets {
    if top_pass(run, number) == pass { run.mark_dry(number, now) }
  }
}

fn dry_and_print(edit run: Run, wet: [Int], numbers: [Int], pass: Size, now: Moment) {
  claim if old run.is_numbered() { run == old run } else { respects_carving(old run, run) }

  for number in numbers {
    invariant if old run.is_numbered() { run == old run } else { respects_carving(old run, run) }

    if wet.has(number) { run.mark_dry(number, now) }
    run.print(number, pass, now)
  }
}
