// Which print this tab has open.
import storage
import ./saved

// Each tab has its own, so that opening a print in one doesn't move another.
live open_id = storage.slot("open", 0, area: :tab)

pub live open_project =
  saved.projects.first_where(it => it.id == @open_id.value) else saved.projects.first()

pub fn open(id: Int) { @open_id.set(id) }

// A tab that hasn't chosen a print stays with the one that it showed, even if another tab adds one.
task stay_with_print {
  restart on @open_project?.id

  if @open_project is some(project) { open(project.id) }
}
