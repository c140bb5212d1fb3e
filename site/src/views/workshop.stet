// Everything about the print that's open.
import widgets/tabs
import ../art/drawing { Surfaces }
import ../project { Project }
import ./bench { Bench }
import ./finish { Finish }

table Room | label: Str {
  board    | "Board"
  edition  | "Edition"
}

pub view Workshop(project: Project) {
  var room = if project.run.is_numbered() { Room.edition } else { Room.board }

  live plan = project.run.plan

  <Surfaces picture={project.picture} pass_count={@plan.passes.size}/>
  <header class="screen-only">
    <hgroup><h1>{@plan.title}</h1><p>{@plan.artist}</p></hgroup>
    <tabs.Tabs
      id="rooms"
      aria-label="Views"
      items={Room.all}
      selected={@room}
      on.select={@room = value}
    >
      view label(it) { {it.label} }
    </tabs.Tabs>
  </header>
  <tabs.Panel id="rooms" class="room">
    match @room {
      :board => <Bench project={project} on.finish={@room = :edition}/>
      :edition => <Finish project={project}/>
    }
  </tabs.Panel>
}
