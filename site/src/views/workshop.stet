// Everything about the print that's open.
import icons { Icon }
import widgets/dialog
import widgets/menus
import widgets/tabs
import ../art/drawing { Surfaces }
import ../backup
import ../project { Project }
import ../studio
import ./bench { Bench }
import ./certificates { Certificates }
import ./finish { Finish }
import ./plan_form { PlanForm }

table Room     | label: Str {
  board        | "Board"
  edition      | "Edition"
  certificates | "Certificates"
}

action ask_to_delete(project: Project) {
  skip if running

  is_sure = await dialog.confirm(
    "Delete “{project.run.plan.title}”?",
    detail: "Its sheets, notes and record can't be brought back.",
    accept: "Delete",
    is_destructive: true,
  )
  if is_sure { studio.remove(project) }
}

pub view Workshop(project: Project) {
  var room = if project.run.is_numbered() { Room.edition } else { Room.board }
  var is_editing = false

  live plan = project.run.plan

  // A draft's sheets are drawn as its record's will be, even if the run would end early.
  live drawn_plan = if @room == :edition { project.run.final_plan() } else { @plan }

  <Surfaces picture={project.picture} pass_count={@drawn_plan.passes.size}/>
  <header class="screen-only">
    <hgroup><h1>{@plan.title}</h1><p>{@plan.artist}</p></hgroup>
    <tabs.Tabs
      id="rooms"
      aria-label="Views"
      items={Room.all.filter(it => it != :certificates or project.run.is_numbered())}
      selected={@room}
      on.select={@room = value}
    >
      view label(it) { {it.label} }
    </tabs.Tabs>
    <div class="row end">
      if not project.run.is_numbered() {
        <button class="ghost" on.click={@is_editing = true}>
          <Icon name={icons.pencil}/>"Edit plan"
        </button>
      }
      <menus.Menu class="ghost icon" aria-label="More">
        view label() { <Icon name={icons.ellipsis}/> }
        <menus.MenuItem on.click={backup.download(project)}>"Download a backup"</menus.MenuItem>
        <menus.MenuItem on.click={ask_to_delete(project)}>"Delete this print…"</menus.MenuItem>
      </menus.Menu>
    </div>
  </header>
  if @is_editing {
    <PlanForm key={project.id} project={copy project} on.close={@is_editing = false}/>
  }
  <tabs.Panel id="rooms" class="room">
    match @room {
      :board => <Bench project={project} on.finish={@room = :edition}/>
      :edition => <Finish project={project}/>
      :certificates => <Certificates run={project.run}/>
    }
  </tabs.Panel>
}
