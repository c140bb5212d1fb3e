// The part of the plan's form that lists the passes.
import icons { Icon }
import extra/sortable { Sortable }
import ../color { Color }
import ../plan_input { PassInput }
import ../words
import ./swatch { Swatch }

// The first `fixed` passes are only shown, and at least `fewest` have to stay.
pub view PassList(edit passes: List<PassInput>, fixed: Size, fewest: Size) {
  live first_open = min(fixed, @passes.size)

  fn reorder(move: sortable.Move<Int>) {
    var open: List<PassInput> = @passes[@first_open..]
    move.apply(edit open, pass => pass.id)
    @passes = @passes[..@first_open] + open
  }

  for pass in @passes[..@first_open] {
    <p class="fixed">
      <Icon name={icons.lock}/><Swatch color={pass.color}/>{pass.name}<small>"Printed"</small>
    </p>
  }
  <Sortable
    items={@passes[@first_open..]}
    id={pass => pass.id}
    name={pass => pass.name}
    label="Passes"
    by_handle_only
    on.move={reorder(value)}
  >
    view row(pass) {
      if @passes.find_where(it => it.id == pass.id) is some(at) {
        <PassFields
          pass={edit @passes[at]}
          number={at + 1}
          can_remove={@passes.size > fewest}
          on.remove={@passes.retain(it => it.id != pass.id)}
        />
      }
    }
  </Sortable>
}

view PassFields(edit pass: PassInput, number: Int, can_remove: Bool, on.remove) {
  <div class="fields">
    <input
      type="color"
      aria-label="Color of pass {number}"
      value={@pass.color.hex()}
      on.input={if Color.from_hex(value) is some(color) { @pass.color = color }}
    />
    <input
      aria-label="Ink of pass {number}"
      placeholder="Name of the ink"
      maxlength="40"
      value={edit @pass.name}
    />
    <span class="input">
      <input
        aria-label="Hours that pass {number} takes to dry"
        inputmode="decimal"
        title={words.drying_rule}
        value={edit @pass.drying}
      />
      <span>"h"</span>
    </span>
    <button
      type="button"
      class="ghost icon"
      aria-label="Remove pass {number}"
      disabled={not can_remove}
      on.click={on.remove()}
    >
      <Icon name={icons.x}/>
    </button>
  </div>
}
