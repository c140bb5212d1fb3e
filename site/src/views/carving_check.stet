// The check that comes before each carving.
import icons { Icon }
import ../art/drawing { Block }
import ../carving
import ../project { Project }
import ../studio
import ../words
import ./check { Check, LeftBehind }

pub view CarvingCheck(project: Project, on.close) {
  live run = project.run
  live standing = carving.cost(@run)
  live kept_behind = carving.kept_behind(@run)

  <Check
    title="Before you carve"
    standing={@standing}
    button="Carve the block"
    on.confirm={studio.attempt(project, :carve(@run.surface, value))}
    on.close={on.close()}
  >
    <p>
      "Once the block is cut, {words.pass_name(@run.plan, @run.surface)}, can never be printed again."
    </p>
    <div class="change">
      <Block pass={@run.surface} ink={@run.plan.passes[@run.surface].ink.color}/>
      <Icon name={icons.arrow_right}/>
      <Block pass={@run.surface + 1} ink={@run.plan.passes[@run.surface + 1].ink.color}/>
    </div>
    <LeftBehind standing={@standing}/>
    if not @kept_behind.is_empty() { <p id="kept-behind">{words.kept_for(@kept_behind)}</p> }
    <p id="verdict" class="alert {words.tone(@standing.supply_after)}">
      "After carving: {words.supply(@run, @standing.remaining.size, @standing.supply_after)}"
    </p>
  </Check>
}
