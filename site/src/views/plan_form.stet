// The form for planning a new print, or revising the plan of one that's under way.
import icons { Icon }
import router
import widgets/dialog
import ../art/drawing { Design }
import ../art/picture { Picture }
import ../examples
import ../notices
import ../obstacle { Obstacle }
import ../plan { Ink, Pass, Plan, SheetCount, max_passes }
import ../plan_input { Incomplete, PlanInput }
import ../project { Project }
import ../setup { Setup }
import ../studio
import ../words
import ./pass_list { PassList }
import ./picture_choice { PictureChoice }

const first_sheet_count: SheetCount = 16

const first_plan = Plan {
  title: "",
  artist: "",
  edition_size: 10,
  tolerance: 0.5,
  passes: examples.sunset_passes,
}

// With no `project`, this plans a new one.
pub view PlanForm(project: Project?, on.close) {
  // This is a var, so that it doesn't follow what another tab saves while the form is open.
  var opened = project?.setup() else Setup { plan: first_plan, picture: :heron }
  var form = PlanInput(@opened.plan)
  var picture = @opened.picture
  var sheet_count: SheetCount? = first_sheet_count
  var problem = ""

  live title = if project is none { "Plan a new print" } else { "Edit the plan" }
  live is_changed = @form != PlanInput(@opened.plan)
    or @picture != @opened.picture
    or @sheet_count != first_sheet_count

  task guard_changes {
    run while @is_changed

    await router.ask_before_leaving("Leave without saving the plan?")
  }

  // Unlike Cancel, Escape is easily pressed by mistake.
  action ask_to_close() {
    skip if running

    if not @is_changed
        or await dialog.confirm(
          "Discard your changes?",
          accept: "Discard",
          decline: "Keep editing",
        ) {
      await on.close()
    }
  }

  fn start() { studio.begin(@picture, @form.to_run(@sheet_count)) }

  fn revise(existing: Project) {
    studio.revise(existing, @opened, Setup { plan: @form.to_plan(), picture: @picture })
  }

  fn save() {
    (if project is some(existing) { revise(existing) } else { start() }) catch failure {
      match failure {
        Incomplete(it) => @problem = it.message
        Obstacle(why) => explain(why)
      }

      return
    }

    on.close()
  }

  // The promises that are in the way may be many, so they stay in the form, and not in a toast.
  fn explain(why: Obstacle) {
    if why is not :refused(:promises_left_out(_, _)) { return notices.refuse(why) }
    @problem = words.obstacle(why)
    Window.scroll_into_view("problem")
  }

  <dialog.AlertDialog aria-label={@title} class="planning" on.close={ask_to_close()}>
    <h2>{@title}</h2>
    <form on.submit={save()} on.input={@problem = ""}>
      <div class="halves">
        <div class="stack">
          <div class="side-by-side">
            <label>"Title" <input autofocus maxlength="80" value={edit @form.title}/></label>
            <label>"Artist" <input maxlength="80" value={edit @form.artist}/></label>
          </div>
          <div class="side-by-side">
            <label>
              "Edition size"
              <input inputmode="numeric" title={words.count_rule} value={edit @form.edition_size}/>
            </label>
            if project is none {
              <label>
                "Sheets"
                <input inputmode="numeric" title={words.count_rule} value={edit @sheet_count}/>
              </label>
            }
            <label>
              "Tolerance, mm"
              <input inputmode="decimal" title={words.tolerance_rule} value={edit @form.tolerance}/>
            </label>
          </div>
          <Proofs form={edit @form}/>
          <div class="passes">
            <h3>"Inks in the order of printing, and their drying times"</h3>
            <PassList
              passes={edit @form.passes}
              fixed={project?.run.fixed_passes() else 0}
              fewest={max(2, 1 + (project?.run.surface else 0))}
            />
            <button
              type="button"
              class="ghost"
              disabled={@form.passes.size >= max_passes}
              on.click={@form.add_pass()}
            >
              <Icon name={icons.plus}/>"Add a pass"
            </button>
          </div>
        </div>
        <Preview form={@form} picture={edit @picture}/>
      </div>
      <Details form={edit @form}/>
      if not @problem.is_empty() {
        <p id="problem" class="alert danger" role="alert">{@problem}</p>
      }
      <footer>
        <button type="button" on.click={on.close()}>"Cancel"</button>
        <button class="primary">
          if project is none { "Start the run" } else { "Save the plan" }
        </button>
      </footer>
    </form>
  </dialog.AlertDialog>
}

view Proofs(edit form: PlanInput) {
  <div class="side-by-side">
    <label>
      "Artist's proofs"
      <input inputmode="numeric" title={words.proofs_rule} value={edit @form.artists_proofs}/>
    </label>
    <label>
      "Printer's proofs"
      <input inputmode="numeric" title={words.proofs_rule} value={edit @form.printers_proofs}/>
    </label>
    <label class="bat" title="Bon à tirer, the one proof that the artist approves">
      <input type="checkbox" checked={edit @form.has_bat}/>
      "B.A.T."
    </label>
  </div>
}

view Details(edit form: PlanInput) {
  <div class="details">
    <label>"Paper" <input placeholder="Optional" value={edit @form.paper}/></label>
    <label>"Sheet size" <input placeholder="Optional" value={edit @form.sheet_size}/></label>
    <label>"Printer" <input placeholder="Optional" value={edit @form.printer}/></label>
    <label>"Publisher" <input placeholder="Optional" value={edit @form.publisher}/></label>
  </div>
}

// The finished print, and how it will look after each pass.
view Preview(form: PlanInput, edit picture: Picture) {
  live passes =
    form.passes.map(it => Pass { ink: Ink { name: it.name, color: it.color }, drying: 0 })

  <div class="stack preview">
    <Design picture={@picture} passes={@passes} printed={@passes.size}/>
    <div class="states">
      for printed in 1..=@passes.size {
        <Design picture={@picture} passes={@passes} printed={printed}/>
      }
    </div>
    <PictureChoice picture={edit @picture}/>
  </div>
}
