// What the checks before a carving and before numbering have in common.
import widgets/dialog
import ../art/drawing { Print }
import ../outlook { Outlook }
import ../sheet { Sheet }
import ../words

// Asks before a step that can't be undone. If that has a loss, its button waits for a tick.
// `on.confirm` is given the loss that was accepted, if any.
pub view Check(
  title: Str,
  standing: Outlook,
  button: Str,
  children: view(),
  on.confirm: Outlook?,
  on.close,
) {
  // The loss that the publisher has agreed to, which no longer counts if the run changes.
  var accepted: Outlook? = none

  fn confirm() {
    on.confirm(@accepted)
    on.close()
  }

  <dialog.Dialog aria-label={title} class="check" on.close={on.close()}>
    <h2>{title}</h2>
    children()
    if standing.is_costly() {
      <label>
        <input
          type="checkbox"
          checked={@accepted == standing}
          on.change={@accepted = if checked { standing } else { none }}
        />
        "I accept the loss"
      </label>
    }
    <footer>
      <button autofocus on.click={on.close()}>"Not yet"</button>
      <button
        class={if standing.is_costly() { "danger" } else { "primary" }}
        disabled={standing.needs_accepting(@accepted)}
        on.click={confirm()}
      >
        {button}
      </button>
    </footer>
  </dialog.Dialog>
}

// The sheets that would be lost, and those that are lost already.
pub view LeftBehind(standing: Outlook) {
  if standing.left_behind.is_empty() {
    <h3>"No good sheet would be left behind"</h3>
  } else {
    <h3>
      "{standing.left_behind.size.with_noun("good sheet", "good sheets")} would be left behind"
    </h3>
    <Thumbnails sheets={standing.left_behind}/>
  }
  if not standing.set_aside.is_empty() {
    <p id="set-aside">
      "Set aside, and lost for good unless put back: "
      "{words.sheet_list(standing.set_aside.map(sheet => sheet.number))}."
    </p>
  }
  if not standing.stragglers.is_empty() {
    <p id="stragglers" class="muted">
      "Also without this pass, but already out of the edition: "
      "{words.sheet_list(standing.stragglers.map(sheet => sheet.number))}."
    </p>
  }
}

view Thumbnails(sheets: List<Sheet>) {
  <ul id="left-behind">
    for sheet in sheets {
      <li><Print sheet={sheet}/>"Sheet {sheet.number}"</li>
    }
  </ul>
}
