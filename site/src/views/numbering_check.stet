// The check that comes before numbering.
import ../numbering
import ../project { Project }
import ../record { Record }
import ../studio
import ../words
import ./check { Check, LeftBehind }

pub view NumberingCheck(project: Project, is_early: Bool, on.close) {
  live run = project.run
  live standing = numbering.cost(@run)
  live draft = Record(@run)
  live size = @draft.prints_in(:edition).size
  live order = words.order(@run.plan, @draft)

  // The check covers the draft, so it has to tell of a change that another tab makes to that.
  var first_order = @order

  <Check
    title="Before you number"
    standing={@standing}
    button="Number them"
    on.confirm={studio.attempt(project, :number(@draft, is_early, value))}
    on.close={on.close()}
  >
    <p>"Numbering ends the run. After that, no sheet can be printed and no note can be changed."</p>
    if is_early { <p>{words.early_ending(@run)}</p> }
    if @order != @first_order {
      <p id="redrafted" class="alert warning" role="alert">
        "Another tab has changed the draft. In order, it now has {@order}."
      </p>
    }
    <LeftBehind standing={@standing}/>
    for purpose in record.purposes(@run) key purpose {
      numbers = record.kept_in_vain(@run, @draft, purpose)
      if numbers.is_empty() { continue }
      <p class="kept-in-vain">
        "Kept for {words.purpose_name(purpose)}, but won't be marked as that: {words.sheet_list(numbers)}."
      </p>
    }
    <p id="verdict" class="alert {words.tone(@standing.supply_after)}">
      {words.supply(@run, @standing.remaining.size, @standing.supply_after)}
      if @size == 0 {
        " Nothing will be numbered."
      } else {
        " The edition will be numbered {words.number_range(@size)}."
      }
    </p>
  </Check>
}
