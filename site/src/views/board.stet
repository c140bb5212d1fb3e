// The board, which has a drying line for each pass.
import icons { Icon }
import page
import extra/sortable
import ../lines { Line }
import ../pressing
import ../project { Project }
import ../record { Record }
import ../run { Run }
import ../step { Step }
import ../studio
import ./card { Card }
import ./swatch { Swatch }

pub view Board(project: Project, chosen: Int, on.open: Int, on.drop: Int) {
  live run = project.run
  live final_record = if @run.is_numbered() { some(Record(@run)) } else { none }
  live all_lines = lines.all(@run)
  live lists = @all_lines.map(line => lines.sheets_on(@run, line))
  live board = sortable.board(
    @lists,
    sheet => sheet.number,
    sheet => "Sheet {sheet.number}",
    flow: :across,
    on.move: drop(value),
  )
  live held = @run.sheet(@board.planned?.id else 0)

  // The lines keep their heights during a drag, or they would move from under the pointer.
  var heights = List<F64>()

  task measure {
    run while @board.is_pressed

    @heights = List.filled_by(@all_lines.size, at => page.rect("#line-{at}")?.height else 0.0)
  }

  fn drop(move: sortable.Move<Int>) {
    on.drop(move.id)
    pressing.drop(project, move.id, @all_lines[move.to.list])
  }

  if not @run.is_numbered() {
    <p class="hint">
      "Drag a sheet to the pass on the press to print it. Click one to note its alignment, smudges and drying."
    </p>
  }
  <div class="lines">
    for at, line in @all_lines key at {
      <section
        id="line-{at}"
        class="line"
        class.on-press={line == :pass(@run.surface)}
        class.bare={@lists[at].is_empty()}
        class.aimed={@board.planned?.to.list == at}
        class.closed={@held is some(sheet) and not lines.intent(sheet, line).suits(@run)}
        style.height={
          if @board.is_pressed and @heights.get(at) is some(height) { "{height}px" } else { "auto" }
        }
      >
        <Heading line={line} project={project}/>
        <sortable.Column board={@board} index={at} label={title(line, @run)} class="pegs">
          view row(sheet) {
            <Card
              sheet={sheet}
              run={@run}
              mark={@final_record?.mark_on(sheet.number)}
              is_chosen={sheet.number == chosen}
              on.open={on.open(sheet.number)}
            />
          }
        </sortable.Column>
        if line == :pass(@run.surface) and @lists[at].is_empty() {
          <p class="invitation">"Drag each sheet here as it comes off the press."</p>
        }
      </section>
    }
  </div>
}

fn title(line: Line, run: Run) -> Text {
  match line {
    :paper => "Blank paper"
    :pass(pass) => "{pass + 1}. {run.plan.passes[pass].ink.name}"
    :aside => "Set aside"
  }
}

view Heading(line: Line, project: Project) {
  run = project.run
  wet = lines.sheets_on(run, line).filter(sheet => sheet.is_wet(studio.now)).map(it => it.number)

  <header>
    <h3>
      match line {
        :paper => <Icon name={icons.file}/>
        :pass(pass) => <Swatch color={run.plan.passes[pass].ink.color}/>
        :aside => <Icon name={icons.archive}/>
      }
      {title(line, run)}
    </h3>
    if line is :pass(pass) { <small>{state_of(pass, run)}</small> }
    if not run.is_numbered() and line == :paper {
      <button class="link" on.click={studio.attempt(project, :add_sheet)}>"Add a sheet"</button>
    }
    if not run.is_numbered() and not wet.is_empty() {
      <button class="link" on.click={studio.attempt(project, Step.drying(project.run, wet))}>
        "Mark {wet.size} dry"
      </button>
    }
  </header>
}

fn state_of(pass: Size, run: Run) -> Str {
  if run.is_numbered() and pass + 1 == run.plan.passes.size { return "Finished" }
  if pass < run.surface { return "Carved away" }
  if pass == run.surface { "On the press" } else { "Not cut yet" }
}
