// Dropping a sheet on a line, and the two steps that ask questions first: printing and taking back.
import widgets/dialog
import ./lines { Line }
import ./notices
import ./project { Project }
import ./run { Run }
import ./step { Step }
import ./studio
import ./words

pub fn drop(project: Project, number: Int, to: Line) {
  sheet = project.run.sheet(number) else return
  match lines.intent(sheet, to) {
    :stay => {}
    :set_aside => studio.attempt(project, :set_aside(number, true))
    :put_back => studio.attempt(project, :set_aside(number, false))
    :print(pass) => print(project, [number], pass)
    :take_back(pass) => take_back(project, number, pass)
  }
}

pub action print(project: Project, numbers: List<Int>, pass: Size) {
  skip if running

  // Only these are asked about, so one that another tab makes wet in the meantime is refused.
  asked_at = Clock.now()
  wet = numbers.filter(number => project.run.sheet(number) is some(it) and it.is_wet(asked_at))
  printing = Step.print(numbers, pass, wet)
  if not is_allowed(project.run, printing) { return }
  if not await accepts_variant(project.run, numbers, pass) { return }
  if not await says_dry(wet) { return }
  studio.attempt(project, printing)
}

pub action take_back(project: Project, number: Int, pass: Size) {
  skip if running

  taking_back = Step.take_back(number, pass)
  if not is_allowed(project.run, taking_back) { return }
  is_sure = await dialog.confirm(
    "Take {words.pass_name(project.run.plan, pass)}, off sheet {number}?",
    detail: "This is for a pass that was recorded by mistake. Its notes go with it.",
    accept: "Take it off",
  )
  if is_sure { studio.attempt(project, taking_back) }
}

// Nobody is asked about a step that would then be refused.
fn is_allowed(run: Run, step: Step) -> Bool {
  step.try_on(run, Clock.now()) catch why {
    notices.refuse(:refused(why))
    return false
  }

  true
}

// Asks before printing a sheet that missed the pass before this one.
fn accepts_variant(run: Run, numbers: [Int], pass: Size) -> Bool {
  skipping = numbers.filter(number => pass > 0 and not run.sheets[number - 1].has_pass(pass - 1))
  if skipping.is_empty() { return true }
  await dialog.confirm(
    "Print {words.sheet_list(skipping)} as a variant?",
    detail: "Without {words.pass_name(run.plan, pass - 1)}, which is carved away, it can't be in the edition.",
    accept: "Print a variant",
  )
}

fn says_dry(wet: [Int]) -> Bool {
  if wet.is_empty() { return true }
  await dialog.confirm(
    "Is the ink on {words.sheet_list(wet)} dry?",
    detail: "Its drying time isn't up. If it's dry to the touch, the shorter time will be recorded.",
    accept: "It's dry, so print",
    decline: "Wait",
  )
}
