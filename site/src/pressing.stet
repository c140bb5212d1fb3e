// What the publisher can do to a sheet, with the questions that are asked first.
import widgets/dialog
import widgets/toasts
import ./lines { Line }
import ./project { Project }
import ./run { Refusal, Run }
import ./sheet { InkNote, Note, Purpose }
import ./step { Step, top_pass }
import ./studio
import ./words

pub fn drop(project: Project, number: Int, to: Line) {
  sheet = project.run.sheet(number) else return
  match lines.intent(sheet, to) {
    :stay => {}
    :set_aside => set_aside(project, number, true)
    :put_back => set_aside(project, number, false)
    :print(pass) => print(project, [number], pass)
    :take_back(pass) => take_back(project, number, pass)
  }
}

pub fn set_aside(project: Project, number: Int, is_set_aside: Bool) {
  studio.attempt(project, :set_aside(number, is_set_aside))
}

pub fn mark_dry(project: Project, numbers: [Int]) {
  studio.attempt(project, :mark_dry(numbers.map(number => (number, top_pass(project.run, number)))))
}

pub fn note(project: Project, number: Int, pass: Size, entered: Note) {
  studio.attempt(project, :note(number, pass, entered))
}

pub fn change_ink(project: Project, number: Int, pass: Size, entered: InkNote) {
  studio.attempt(project, :change_ink(number, pass, entered))
}

pub fn set_remark(project: Project, number: Int, remark: Str) {
  studio.attempt(project, :set_remark(number, remark))
}

pub fn keep(project: Project, number: Int, purpose: Purpose?) {
  studio.attempt(project, :keep(number, purpose))
}

pub action print(project: Project, numbers: List<Int>, pass: Size) {
  skip if running

  // Only these are asked about, so one that another tab makes wet in the meantime is refused.
  asked_at = Clock.now()
  wet = numbers.filter(number => project.run.sheet(number) is some(it) and it.is_wet(asked_at))
  printing = Step.print(numbers, pass, wet)
  if not is_allowed(project.run, (run, now) => printing.apply(edit run, now)) { return }
  if not await accepts_variant(project.run, numbers, pass) { return }
  if not await says_dry(wet) { return }
  studio.attempt(project, printing)
}

pub action take_back(project: Project, number: Int, pass: Size) {
  skip if running

  if not can_take_back(project.run, number, pass) { return }
  is_sure = await dialog.confirm(
    "Take {words.pass_name(project.run.plan, pass)}, off sheet {number}?",
    detail: "This is for a pass that was recorded by mistake. Its notes go with it.",
    accept: "Take it off",
  )
  if is_sure { take_off(project, number, pass) }
}

fn can_take_back(run: Run, number: Int, pass: Size) -> Bool {
  claim never uses Storage.set

  is_allowed(run, (trial, _) => trial.take_back(number, pass))
}

fn take_off(project: Project, number: Int, pass: Size) {
  studio.attempt_once(project, run => run.take_back(number, pass))
}

// Tries a step on a copy, so that nobody is asked about one that would then be refused.
fn is_allowed(run: Run, step: fn(edit Run, Moment) fails Refusal) -> Bool {
  var trial = copy run
  step(edit trial, Clock.now()) catch why {
    toasts.show(words.refusal(why), kind: :warning)
    return false
  }

  true
}

// Asks before printing a sheet that missed the pass before this one.
fn accepts_variant(run: Run, numbers: [Int], pass: Size) -> Bool {
  skipping = numbers.filter(number => pass > 0 and not run.sheets[number - 1].has_pass(pass - 1))
  if skipping.is_empty() { return true }
  await dialog.confirm(
    "Print {words.sheet_list(skipping)} as a variant?",
    detail: "Without {words.pass_name(run.plan, pass - 1)}, which is carved away, it can't be in the edition.",
    accept: "Print a variant",
  )
}

fn says_dry(wet: [Int]) -> Bool {
  if wet.is_empty() { return true }
  await dialog.confirm(
    "Is the ink on {words.sheet_list(wet)} dry?",
    detail: "Its drying time isn't up. If it's dry to the touch, the shorter time will be recorded.",
    accept: "It's dry, so print",
    decline: "Wait",
  )
}
