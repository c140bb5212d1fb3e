// The workbench: the press and the board, with the chosen sheet beside them.
import widgets/dialog
import ../project { Project }
import ../typing/unfinished
import ./board { Board }
import ./inspector { Inspector }
import ./press { Press }

// Below this width, bench.css hides the side panel, and a sheet opens over the board.
const narrow_screen = "(width < 64rem)"

pub view Bench(project: Project, on.finish) {
  var chosen = 1
  var is_over_board = false

  live sheet = project.run.sheet(@chosen)

  action show(number: Int, over_board: Bool) {
    queue if running

    await unfinished.finish()
    @chosen = number
    @is_over_board = over_board
  }

  fn close() { show(@chosen, false) }

  <div class="bench">
    <div class="stack">
      if not project.run.is_numbered() { <Press project={project} on.finish={on.finish()}/> }
      <Board
        project={project}
        chosen={@chosen}
        on.open={show(value, Window.matches_media(narrow_screen))}
        on.drop={show(value, false)}
      />
    </div>
    if @sheet is some(sheet) and not @is_over_board {
      <aside aria-label="The chosen sheet">
        <Inspector key={sheet.number} project={project} sheet={sheet}/>
      </aside>
    }
  </div>
  if @sheet is some(sheet) and @is_over_board {
    <dialog.Sheet side={:bottom} aria-label="Sheet {sheet.number}" on.close={close()}>
      <div class="over-board">
        <button on.click={close()}>"Done"</button>
        <Inspector project={project} sheet={sheet}/>
      </div>
    </dialog.Sheet>
  }
}
