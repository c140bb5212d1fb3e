import widgets/dialog
import widgets/toasts
import ./art/drawing { Surfaces }
import ./project { Project }
import ./studio
import ./views/bench { Bench }

view Page() {
  <main>
    if studio.open_project is some(project) { <Workshop key={project.id} project={project}/> }
  </main>
  <dialog.ConfirmDialog/>
  <toasts.ToastList/>
}

view Workshop(project: Project) {
  live plan = project.run.plan

  <Surfaces picture={project.picture} pass_count={@plan.passes.size}/>
  <h1>{@plan.title}</h1>
  <Bench project={project}/>
}
