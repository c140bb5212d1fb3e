import widgets/dialog
import widgets/toasts
import ./art/drawing { Surfaces }
import ./project { Project }
import ./studio
import ./views/board { Board }
import ./views/press { Press }

view Page() {
  <main>
    if studio.open_project is some(project) { <Workshop key={project.id} project={project}/> }
  </main>
  <dialog.ConfirmDialog/>
  <toasts.ToastList/>
}

view Workshop(project: Project) {
  live plan = project.run.plan

  <Surfaces picture={project.picture} pass_count={@plan.passes.size}/>
  <h1>{@plan.title}</h1>
  <div class="stack">
    if not project.run.is_numbered() { <Press project={project}/> }
    <Board project={project}/>
  </div>
}
