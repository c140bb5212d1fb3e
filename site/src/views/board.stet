// The board, which has a drying line for each pass.
import icons { Icon }
import extra/sortable
import ../lines { Line }
import ../project { Project }
import ../run { Run }
import ./card { Card }
import ./swatch { Swatch }

pub view Board(project: Project) {
  live run = project.run
  live all_lines = lines.all(@run)
  live lists = @all_lines.map(line => lines.sheets_on(@run, line))
  live board = sortable.board(
    @lists,
    sheet => sheet.number,
    sheet => "Sheet {sheet.number}",
    flow: :across,
    on.move: {},
  )

  <div class="lines">
    for at, line in @all_lines key at {
      <section id="line-{at}" class="line" class.on-press={line == :pass(@run.surface)}>
        <Heading line={line} run={@run}/>
        <sortable.Column board={@board} index={at} label={title(line, @run)} class="pegs">
          view row(sheet) { <Card sheet={sheet} run={@run}/> }
        </sortable.Column>
      </section>
    }
  </div>
}

fn title(line: Line, run: Run) -> Text {
  match line {
    :paper => "Blank paper"
    :pass(pass) => "{pass + 1}. {run.plan.passes[pass].ink.name}"
    :aside => "Set aside"
  }
}

view Heading(line: Line, run: Run) {
  <header>
    <h3>
      match line {
        :paper => <Icon name={icons.file}/>
        :pass(pass) => <Swatch color={run.plan.passes[pass].ink.color}/>
        :aside => <Icon name={icons.archive}/>
      }
      {title(line, run)}
    </h3>
    if line is :pass(pass) { <small>{state_of(pass, run)}</small> }
  </header>
}

fn state_of(pass: Size, run: Run) -> Str {
  if run.is_numbered() and pass == run.surface { return "Finished" }
  if pass < run.surface { return "Carved away" }
  if pass == run.surface { "On the press" } else { "Not cut yet" }
}
