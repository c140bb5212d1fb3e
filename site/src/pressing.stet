// What the publisher can do to a sheet, with the questions that are asked first.
import widgets/dialog
import widgets/toasts
import ./lines { Line }
import ./project { Project }
import ./run { Refusal, Run, respects_carving }
import ./sheet { InkNote, Note, Purpose }
import ./studio
import ./words

pub fn drop(project: Project, number: Int, to: Line) {
  sheet = project.run.sheet(number) else return
  match lines.intent(sheet, to) {
    :stay => {}
    :set_aside => set_aside(project, number, true)
    :put_back => set_aside(project, number, false)
    :print(pass) => print(project, [number], pass)
    :take_back(pass) => take_back(project, number, pass)
  }
}

pub fn set_aside(project: Project, number: Int, is_set_aside: Bool) {
  studio.attempt(project.id, (run, _) => run.set_aside(number, is_set_aside))
}

// It's the pass that was shown that's dry, and not one that another tab has printed over it.
pub fn mark_dry(project: Project, numbers: [Int]) {
  studio.attempt(
    project.id,
    (run, now) => for number in numbers {
      if top_pass(run, number) == top_pass(project.run, number) { run.mark_dry(number, now) }
    },
  )
}

fn top_pass(run: Run, number: Int) -> Size? { run.sheet(number)?.impressions.last()?.pass }

pub fn note(project: Project, number: Int, pass: Size, entered: Note) {
  studio.attempt(project.id, (run, _) => run.note(number, pass, entered))
}

pub fn change_ink(project: Project, number: Int, pass: Size, entered: InkNote) {
  studio.attempt(project.id, (run, _) => run.change_ink(number, pass, entered))
}

pub fn set_remark(project: Project, number: Int, remark: Str) {
  studio.attempt(project.id, (run, _) => run.set_remark(number, remark))
}

pub fn keep(project: Project, number: Int, purpose: Purpose?) {
  studio.attempt(project.id, (run, _) => run.keep(number, purpose))
}

pub action print(project: Project, numbers: List<Int>, pass: Size) {
  skip if running

  // Only these are asked about, so one that another tab makes wet in the meantime is refused.
  asked_at = Clock.now()
  wet = numbers.filter(number => project.run.sheet(number) is some(it) and it.is_wet(asked_at))
  if not is_allowed(project.run, (run, now) => dry_and_print(edit run, wet, numbers, pass, now)) {
    return
  }

  if not await accepts_variant(project.run, numbers, pass) { return }
  if not await says_dry(wet) { return }
  studio.attempt(project.id, (run, now) => dry_and_print(edit run, wet, numbers, pass, now))
}

pub action take_back(project: Project, number: Int, pass: Size) {
  skip if running

  if not can_take_back(project.run, number, pass) { return }
  is_sure = await dialog.confirm(
    "Take {words.pass_name(project.run.plan, pass)}, off sheet {number}?",
    detail: "This is for a pass that was recorded by mistake. Its notes go with it.",
    accept: "Take it off",
  )
  if is_sure { take_off(project, number, pass) }
}

fn can_take_back(run: Run, number: Int, pass: Size) -> Bool {
  claim never uses Storage.set

  is_allowed(run, (trial, _) => trial.take_back(number, pass))
}

fn take_off(project: Project, number: Int, pass: Size) {
  studio.attempt(project.id, (run, _) => run.take_back(number, pass))
}

fn dry_and_print(edit run: Run, wet: [Int], numbers: [Int], pass: Size, now: Moment) {
  claim if old run.is_numbered() { run == old run } else { respects_carving(old run, run) }

  for number in numbers {
    invariant if old run.is_numbered() { run == old run } else { respects_carving(old run, run) }

    if wet.has(number) { run.mark_dry(number, now) }
    run.print(number, pass, now)
  }
}

// Tries a step on a copy, so that nobody is asked about one that would then be refused.
fn is_allowed(run: Run, step: fn(edit Run, Moment) fails Refusal) -> Bool {
  var trial = copy run
  step(edit trial, Clock.now()) catch why {
    toasts.show(words.refusal(why), kind: :warning)
    return false
  }

  true
}

// Asks before printing a sheet that missed the pass before this one.
fn accepts_variant(run: Run, numbers: [Int], pass: Size) -> Bool {
  skipping = numbers.filter(number => pass > 0 and not run.sheets[number - 1].has_pass(pass - 1))
  if skipping.is_empty() { return true }
  await dialog.confirm(
    "Print {words.sheet_list(skipping)} as a variant?",
    detail: "Without {words.pass_name(run.plan, pass - 1)}, which is carved away, it can't be in the edition.",
    accept: "Print a variant",
  )
}

fn says_dry(wet: [Int]) -> Bool {
  if wet.is_empty() { return true }
  await dialog.confirm(
    "Is the ink on {words.sheet_list(wet)} dry?",
    detail: "Its drying time isn't up. If it's dry to the touch, the shorter time will be recorded.",
    accept: "It's dry, so print",
    decline: "Wait",
  )
}
