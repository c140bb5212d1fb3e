// The check that comes before each carving.
import icons { Icon }
import widgets/dialog
import ../art/drawing { Block, Print }
import ../carving
import ../outlook { Outlook }
import ../project { Project }
import ../sheet { Sheet }
import ../studio
import ../words

pub view CarvingCheck(project: Project, on.close) {
  // The loss that the publisher has agreed to, which no longer counts if the run changes.
  var accepted: Outlook? = none

  live run = project.run
  live standing = carving.cost(@run)
  live is_costly = @standing.is_costly()
  live kept_behind = carving.kept_behind(@run)

  fn carve() {
    studio.attempt(project, :carve(@run.surface, @accepted))
    on.close()
  }

  <dialog.Dialog aria-label="Before you carve" class="check" on.close={on.close()}>
    <h2>"Before you carve"</h2>
    <p>
      "Once the block is cut, {words.pass_name(@run.plan, @run.surface)}, can never be printed again."
    </p>
    <div class="change">
      <Block pass={@run.surface} ink={@run.plan.passes[@run.surface].ink.color}/>
      <Icon name={icons.arrow_right}/>
      <Block pass={@run.surface + 1} ink={@run.plan.passes[@run.surface + 1].ink.color}/>
    </div>
    <LeftBehind standing={@standing}/>
    if not @kept_behind.is_empty() { <p id="kept-behind">{words.kept_for(@kept_behind)}</p> }
    <p id="verdict" class="alert {words.tone(@standing.supply_after)}">
      "After carving: {words.supply(@run, @standing.remaining.size, @standing.supply_after)}"
    </p>
    <Acceptance standing={@standing} accepted={edit @accepted}/>
    <footer>
      <button autofocus on.click={on.close()}>"Not yet"</button>
      <button
        class={if @is_costly { "danger" } else { "primary" }}
        disabled={@is_costly and @accepted != @standing}
        on.click={carve()}
      >
        "Carve the block"
      </button>
    </footer>
  </dialog.Dialog>
}

// The box to tick, if there's a loss.
pub view Acceptance(standing: Outlook, edit accepted: Outlook?) {
  if standing.is_costly() {
    <label>
      <input
        type="checkbox"
        checked={@accepted == standing}
        on.change={@accepted = if checked { standing } else { none }}
      />
      "I accept the loss"
    </label>
  }
}

// The sheets that don't have the pass on the press.
pub view LeftBehind(standing: Outlook) {
  if standing.left_behind.is_empty() {
    <h3>"No good sheet would be left behind"</h3>
  } else {
    <h3>
      "{standing.left_behind.size.with_noun("good sheet", "good sheets")} would be left behind"
    </h3>
    <Thumbnails sheets={standing.left_behind}/>
  }
  if not standing.set_aside.is_empty() {
    <p id="set-aside">
      "Set aside, and lost for good unless put back: "
      "{words.sheet_list(standing.set_aside.map(sheet => sheet.number))}."
    </p>
  }
  if not standing.stragglers.is_empty() {
    <p id="stragglers" class="muted">
      "Also without this pass, but already out of the edition: "
      "{words.sheet_list(standing.stragglers.map(sheet => sheet.number))}."
    </p>
  }
}

view Thumbnails(sheets: List<Sheet>) {
  <ul id="left-behind">
    for sheet in sheets {
      <li><Print sheet={sheet}/>"Sheet {sheet.number}"</li>
    }
  </ul>
}
