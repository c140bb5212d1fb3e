// One sheet at a larger size, with what's wrong with it and what can be done to it.
import widgets/tabs
import ../art/drawing { Print }
import ../matching
import ../notices
import ../plan { SheetCount, proof_kinds }
import ../pressing
import ../project { Project }
import ../record { Record }
import ../run { Run }
import ../sheet { Sheet }
import ../step { Step }
import ../studio
import ../words
import ./pass_notes { PassNotes }
import ./swatch { Swatch }

pub view Inspector(project: Project, sheet: Sheet) {
  live run = project.run
  live flaws = matching.flaws(sheet, @run.plan, @run.passes_due())

  <div class="inspector">
    // The flaws lie over the print, so that a new one doesn't move what's about to be clicked.
    <div class="proof">
      <Print sheet={sheet}/>
      <ul class="flaws">
        for sentence in words.flaws(@flaws) { <li>{sentence}</li> }
      </ul>
    </div>
    <Verdict run={@run} sheet={sheet} is_flawed={not @flaws.is_empty()}/>
    if not @run.is_numbered() {
      <Moves project={project} sheet={sheet}/>
      <Keeping project={project} sheet={sheet}/>
    }
    // The newest pass is shown again whenever the sheet gains or loses one.
    <Passes key={sheet.impressions.size} project={project} sheet={sheet}/>
    <label>
      "Remark"
      <textarea
        maxlength="300"
        disabled={@run.is_numbered()}
        value={sheet.remark}
        on.input={studio.attempt(project, :set_remark(sheet.number, value))}
      ></textarea>
    </label>
  </div>
}

view Verdict(run: Run, sheet: Sheet, is_flawed: Bool) {
  <header>
    <h2>"Sheet {sheet.number}"</h2>
    if run.is_numbered() {
      <span class="badge primary">{Record(run).standing_of(sheet.number)}</span>
    } else if not is_flawed {
      <span class="badge success">
        if matching.matches(sheet, run.plan) { "Matches the plan" } else { "Good so far" }
      </span>
    } else {
      <span class="badge danger">"Out of the edition"</span>
    }
  </header>
}

// These do what dragging the card does.
view Moves(project: Project, sheet: Sheet) {
  (number, pass) = (sheet.number, project.run.surface)

  <div class="row">
    if sheet.is_set_aside {
      <button class="small" on.click={studio.attempt(project, :set_aside(number, false))}>
        "Put it back"
      </button>
    } else {
      if sheet.has_pass(pass) {
        <button class="small" on.click={pressing.take_back(project, number, pass)}>
          "Take back pass {pass + 1}"
        </button>
      } else {
        <button class="small" on.click={pressing.print(project, [number], pass)}>
          "Print pass {pass + 1}"
        </button>
      }
      <button class="small" on.click={studio.attempt(project, :set_aside(number, true))}>
        "Set it aside"
      </button>
    }
    <button
      class="small"
      disabled={not sheet.is_wet(studio.now)}
      on.click={studio.attempt(project, Step.drying(project.run, [number]))}
    >
      "It's dry"
    </button>
  </div>
}

// A sheet stays kept if its kind of proof leaves the plan, until it's released.
view Keeping(project: Project, sheet: Sheet) {
  live edition_size = project.run.plan.edition_size
  live rule = words.number_rule(@edition_size)

  // Stet refuses what's no sheet count, but the field's type lets a blank or a larger one through.
  fn keep_number(entered: SheetCount?) {
    wanted = entered else return notices.refuse_entry("", @rule)
    if wanted > @edition_size { return notices.refuse_entry("{wanted}", @rule) }
    studio.attempt(project, :keep(sheet.number, :number(wanted)))
  }

  kinds = proof_kinds.filter(kind => project.run.plan.places_in(kind) > 0 or sheet.kept_for == kind)

  if not kinds.is_empty() {
    <div class="row keeping">
      "Keep for"
      for kind in kinds key kind {
        <button
          class="small"
          class.primary={sheet.kept_for == kind}
          aria-label="Keep for {words.one_proof(kind)}"
          aria-pressed={sheet.kept_for == kind}
          on.click={studio.attempt(project, :keep(sheet.number, :proof(kind)))}
        >
          {kind.initials}
        </button>
      }
    </div>
  }
  <div class="row keeping">
    <label>
      "Keep for number"
      <input
        inputmode="numeric"
        title={@rule}
        value={sheet.kept_number}
        on.change={keep_number(value)}
      />
    </label>
    <button
      class="small"
      disabled={sheet.purpose() is none}
      on.click={studio.attempt(project, :keep(sheet.number, none))}
    >
      "Release"
    </button>
  </div>
}

view Passes(project: Project, sheet: Sheet) {
  var chosen = sheet.impressions.size - 1

  impression = sheet.impressions.get(@chosen) else return

  <tabs.Tabs
    id="passes"
    aria-label="Passes"
    items={List.filled_by(sheet.impressions.size, at => Int(at))}
    selected={@chosen}
    on.select={@chosen = value}
  >
    view label(at) {
      if sheet.impressions.get(at) is some(it) {
        <Swatch color={it.ink.color}/>
        <span class="sr-only">"Pass "</span>
        "{it.pass + 1}"
      }
    }
  </tabs.Tabs>
  <tabs.Panel id="passes">
    <fieldset disabled={project.run.is_numbered()}>
      <PassNotes
        key={impression.pass}
        project={project}
        number={sheet.number}
        impression={impression}
      />
    </fieldset>
  </tabs.Panel>
}
