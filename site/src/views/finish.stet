// The end of a run: the draft of its record, numbering it, and taking the record away.
import icons { Icon }
import ../art/drawing { Design }
import ../ledger
import ../project { Project }
import ../words
import ./numbering_check { NumberingCheck }
import ./record_page { RecordPage }

pub view Finish(project: Project) {
  // How many passes were carved away when the publisher chose to end there.
  var ending_at: Size? = none

  live run = project.run

  fn download_csv() {
    Files.download(Files.from_bytes("{@run.plan.title}.csv", "text/csv", ledger.to_csv(@run)))
  }

  <div class="finish stack">
    if @run.is_numbered() {
      <div class="row on-bench screen-only">
        <p>"This edition is numbered, and its record is final."</p>
        <button class="end" on.click={download_csv()}>
          <Icon name={icons.download}/>"Download CSV"
        </button>
        <button class="primary" on.click={Window.print()}>
          <Icon name={icons.printer}/>"Print the record"
        </button>
      </div>
      <RecordPage run={@run}/>
    } else if @run.is_on_last_pass() and @run.has_been_printed() {
      <DraftRecord project={project} is_early={false}/>
    } else if @run.can_end_early() and @ending_at == @run.surface {
      <div class="row on-bench screen-only">
        <p>{words.early_ending(@run)}</p>
        <button class="end" on.click={@ending_at = none}>"Don't end it"</button>
      </div>
      <DraftRecord project={project} is_early={true}/>
    } else {
      <NotYet project={project} on.end={@ending_at = @run.surface}/>
    }
  </div>
}

view DraftRecord(project: Project, is_early: Bool) {
  var is_confirming = false

  <div class="row screen-only">
    <p>"This is how the sheets would be sorted now. Nothing is final until you number them."</p>
    <button class="primary end" on.click={@is_confirming = true}>"Number the edition…"</button>
  </div>
  <RecordPage run={project.run}/>
  if @is_confirming {
    <NumberingCheck project={project} is_early={is_early} on.close={@is_confirming = false}/>
  }
}

view NotYet(project: Project, on.end) {
  passes = project.run.plan.passes

  <div class="not-yet">
    <Design picture={project.picture} passes={passes} printed={passes.size}/>
    <h2>"Nothing to number yet"</h2>
    <p>
      "This is the print that's planned. Once a sheet has {words.pass_name(project.run.plan, passes.size - 1)}, "
      "those that match are sorted here from the proofs and variants."
    </p>
    if project.run.can_end_early() {
      <p>"If the block can't go on, the run can end with the passes that are carved away."</p>
      <div class="on-bench">
        <button on.click={on.end()}>"End at pass {project.run.surface}…"</button>
      </div>
    }
  </div>
}
