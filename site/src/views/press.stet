// The panel above the board, which shows the block and how many good sheets there are.
import icons { Icon }
import ../art/drawing { Block }
import ../carving
import ../outlook { Outlook }
import ../pressing
import ../project { Project }
import ../words
import ./carving_check { CarvingCheck }

pub view Press(project: Project, on.finish) {
  // The pass whose carving is being checked. The check closes if another tab carves that first,
  // or makes it the last.
  var checking: Size? = none

  live run = project.run
  live ink = @run.plan.passes[@run.surface].ink
  live standing = carving.cost(@run)
  live waiting = @standing.left_behind.map(sheet => sheet.number)

  <section class="press" aria-label="The press">
    <Block pass={@run.surface} ink={@ink.color}/>
    <div class="summary">
      <h2><small>"Pass {@run.surface + 1} of {@run.plan.passes.size}"</small>{@ink.name}</h2>
      <Tally standing={@standing} project={project}/>
    </div>
    <div class="buttons on-bench">
      <button
        disabled={@waiting.is_empty()}
        on.click={pressing.print(project, @waiting, @run.surface)}
      >
        <Icon name={icons.paint_roller}/>
        if @waiting.is_empty() { "None waiting" } else { "Print the {@waiting.size} waiting" }
      </button>
      if @run.is_on_last_pass() {
        <button class="primary" disabled={not @run.has_been_printed()} on.click={on.finish()}>
          <Icon name={icons.list_ordered}/>"Sort the edition"
        </button>
      } else {
        <button
          class="primary"
          disabled={not @run.has_been_printed()}
          on.click={@checking = @run.surface}
        >
          <Icon name={icons.slice}/>"Carve for pass {@run.surface + 2}…"
        </button>
      }
    </div>
  </section>
  if @checking == @run.surface and not @run.is_on_last_pass() {
    <CarvingCheck project={project} on.close={@checking = none}/>
  }
}

// A mark for each sheet, with the good ones first.
view Tally(standing: Outlook, project: Project) {
  run = project.run
  (printed, good) = (standing.remaining.size, standing.good_count())
  ink = run.plan.passes[run.surface].ink.color

  <div
    class="tally"
    class.crowded={run.sheets.size > 50}
    aria-hidden="true"
    style.color="{ink.css()}"
  >
    for at in 0..run.sheets.size {
      <i class={if at < printed { "printed" } else if at < good { "waiting" } else { "out" }}></i>
    }
  </div>
  <p class="counts">
    "{printed} printed, {standing.left_behind.size} waiting, {run.sheets.size - good} out of the edition"
  </p>

  supply = outlook.supply(run.plan, good, run.passes_to_come())

  <p class="status supply {words.tone(supply)}">{words.supply(run, good, supply)}</p>
}
