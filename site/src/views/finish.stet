// The end of a run: the draft of its record, numbering it, and taking the record away.
import icons { Icon }
import widgets/dialog
import ../art/drawing { Design }
import ../ledger
import ../numbering
import ../outlook { Outlook }
import ../project { Project }
import ../record { Record }
import ../run { Run }
import ../studio
import ../words
import ./carving_check { Acceptance, LeftBehind }
import ./record_page { RecordPage }

pub view Finish(project: Project) {
  // How many passes were carved away when the publisher chose to end there.
  var ending_at: Size? = none

  live run = project.run

  fn download_csv() {
    Files.download(Files.from_bytes("{@run.plan.title}.csv", "text/csv", ledger.to_csv(@run)))
  }

  <div class="finish stack">
    if @run.is_numbered() {
      <div class="row on-bench screen-only">
        <p>"This edition is numbered, and its record is final."</p>
        <button class="end" on.click={download_csv()}>
          <Icon name={icons.download}/>"Download CSV"
        </button>
        <button class="primary" on.click={Window.print()}>
          <Icon name={icons.printer}/>"Print the record"
        </button>
      </div>
      <RecordPage run={@run}/>
    } else if @run.is_on_last_pass() and @run.has_been_printed() {
      <DraftRecord project={project} is_early={false}/>
    } else if @run.can_end_early() and @ending_at == @run.surface {
      <div class="row on-bench screen-only">
        <p>{ending(@run)}</p>
        <button class="end" on.click={@ending_at = none}>"Don't end it"</button>
      </div>
      <DraftRecord project={project} is_early={true}/>
    } else {
      <NotYet project={project} on.end={@ending_at = @run.surface}/>
    }
  </div>
}

fn ending(run: Run) -> Text {
  "The run would end at {words.pass_name(run.plan, run.surface - 1)}, as if no more had been planned."
}

view DraftRecord(project: Project, is_early: Bool) {
  var is_confirming = false

  <div class="row screen-only">
    <p>"This is how the sheets would be sorted now. Nothing is final until you number them."</p>
    <button class="primary end" on.click={@is_confirming = true}>"Number the edition…"</button>
  </div>
  <RecordPage run={project.run}/>
  if @is_confirming {
    <NumberingCheck project={project} is_early={is_early} on.close={@is_confirming = false}/>
  }
}

view NotYet(project: Project, on.end) {
  passes = project.run.plan.passes

  <div class="not-yet">
    <Design picture={project.picture} passes={passes} printed={passes.size}/>
    <h2>"Nothing to number yet"</h2>
    <p>
      "This is the print that's planned. Once a sheet has {words.pass_name(project.run.plan, passes.size - 1)}, "
      "those that match are sorted here from the proofs and variants."
    </p>
    if project.run.can_end_early() {
      <p>"If the block can't go on, the run can end with the passes that are carved away."</p>
      <div class="on-bench">
        <button on.click={on.end()}>"End at pass {project.run.surface}…"</button>
      </div>
    }
  </div>
}

view NumberingCheck(project: Project, is_early: Bool, on.close) {
  // The loss that the publisher has agreed to, which no longer counts if the run changes.
  var accepted: Outlook? = none

  live run = project.run
  live standing = numbering.cost(@run)
  live is_costly = @standing.is_costly()
  live draft = Record(@run)
  live size = @draft.prints_in(:edition).size
  live order = words.order(@run.plan, @draft)

  // The check covers the draft, so it has to tell of a change that another tab makes to that.
  var first_order = @order

  fn number() {
    studio.attempt(project, :number(@draft, is_early, @accepted))
    on.close()
  }

  <dialog.Dialog aria-label="Before you number" class="check" on.close={on.close()}>
    <h2>"Before you number"</h2>
    <p>"Numbering ends the run. After that, no sheet can be printed and no note can be changed."</p>
    if is_early { <p>{ending(@run)}</p> }
    if @order != @first_order {
      <p id="redrafted" class="alert warning" role="alert">
        "Another tab has changed the draft. In order, it now has {@order}."
      </p>
    }
    <LeftBehind standing={@standing}/>
    for purpose in record.purposes(@run) key purpose {
      numbers = record.kept_in_vain(@run, @draft, purpose)
      if numbers.is_empty() { continue }
      <p class="kept-in-vain">
        "Kept for {words.purpose_name(purpose)}, but won't be marked as that: {words.sheet_list(numbers)}."
      </p>
    }
    <p id="verdict" class="alert {words.tone(@standing.supply_after)}">
      {words.supply(@run, @standing.remaining.size, @standing.supply_after)}
      if @size == 0 {
        " Nothing will be numbered."
      } else {
        " The edition will be numbered {words.number_range(@size)}."
      }
    </p>
    <Acceptance standing={@standing} accepted={edit @accepted}/>
    <footer>
      <button autofocus on.click={on.close()}>"Not yet"</button>
      <button
        class={if @is_costly { "danger" } else { "primary" }}
        disabled={@is_costly and @accepted != @standing}
        on.click={number()}
      >
        "Number them"
      </button>
    </footer>
  </dialog.Dialog>
}
