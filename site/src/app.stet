import widgets/dialog
import widgets/toasts
import ./studio
import ./views/workshop { Workshop }

view Page() {
  <main>
    if studio.open_project is some(project) { <Workshop key={project.id} project={project}/> }
  </main>
  <dialog.ConfirmDialog/>
  <toasts.ToastList/>
}
