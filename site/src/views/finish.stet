// The end of a run: the draft of its record, numbering it, and taking the record away.
import icons { Icon }
import widgets/dialog
import ../art/drawing { Design }
import ../ledger
import ../numbering
import ../outlook { Outlook }
import ../project { Project }
import ../record { Record }
import ../studio
import ../words
import ./carving { Acceptance, LeftBehind }
import ./certificate { Certificate }

pub view Finish(project: Project) {
  var is_confirming = false

  live run = project.run

  fn download_csv() {
    Files.download(Files.from_bytes("{@run.plan.title}.csv", "text/csv", ledger.to_csv(@run)))
  }

  <div class="finish stack">
    if @run.is_numbered() {
      <div class="row on-bench screen-only">
        <p>"This edition is numbered, and its record is final."</p>
        <button class="end" on.click={download_csv()}>
          <Icon name={icons.download}/>"Download CSV"
        </button>
        <button class="primary" on.click={Window.print()}>
          <Icon name={icons.printer}/>"Print the record"
        </button>
      </div>
      <Certificate run={@run}/>
    } else if @run.is_on_last_pass() and @run.has_been_printed() {
      <div class="row screen-only">
        <p>"This is how the sheets would be sorted now. Nothing is final until you number them."</p>
        <button class="primary end" on.click={@is_confirming = true}>"Number the edition…"</button>
      </div>
      <Certificate run={@run}/>
      if @is_confirming {
        <NumberingCheck project={project} on.close={@is_confirming = false}/>
      }
    } else {
      <NotYet project={project}/>
    }
  </div>
}

view NotYet(project: Project) {
  passes = project.run.plan.passes

  <div class="not-yet">
    <Design picture={project.picture} passes={passes} printed={passes.size}/>
    <h2>"Nothing to number yet"</h2>
    <p>
      "This is the print that's planned. Once a sheet has {words.pass_name(project.run.plan, passes.size - 1)}, "
      "those that match are sorted here from the proofs and variants."
    </p>
  </div>
}

view NumberingCheck(project: Project, on.close) {
  // The loss that the publisher has agreed to, which no longer counts if the run changes.
  var accepted: Outlook? = none

  live run = project.run
  live standing = Outlook(@run)
  live is_costly = @standing.is_costly()
  live draft = Record(@run)
  live size = @draft.edition.size
  live order = @draft.edition.map(print => print.sheet.number)

  // The check covers the draft, so it has to tell of a change that another tab makes to that.
  var first_order = @order

  fn number() {
    (shown, loss) = (@draft, @accepted)
    studio.attempt(project.id, (it, now) => numbering.number(edit it, shown, false, loss, now))
    on.close()
  }

  <dialog.Dialog aria-label="Before you number" class="check" on.close={on.close()}>
    <h2>"Before you number"</h2>
    <p>"Numbering ends the run. After that, no sheet can be printed and no note can be changed."</p>
    if @order != @first_order {
      <p id="redrafted" class="alert warning" role="alert">
        "Another tab has changed the draft. In order, it now has {words.sheet_list(@order)}."
      </p>
    }
    <LeftBehind standing={@standing}/>
    <p id="verdict" class="alert {words.tone(@standing.supply_after)}">
      {words.supply(@run, @standing.kept.size)}
      if @size == 0 {
        " Nothing will be numbered."
      } else {
        " The edition will be numbered {words.number_range(@size)}."
      }
    </p>
    <Acceptance standing={@standing} accepted={edit @accepted}/>
    <footer>
      <button autofocus on.click={on.close()}>"Not yet"</button>
      <button
        class={if @is_costly { "danger" } else { "primary" }}
        disabled={@is_costly and @accepted != @standing}
        on.click={number()}
      >
        "Number them"
      </button>
    </footer>
  </dialog.Dialog>
}
