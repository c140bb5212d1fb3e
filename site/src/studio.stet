// The publisher's prints, which are saved in the browser, and the one that this tab has open.
import json { Json }
import storage
import widgets/toasts
import ./art/picture { Picture }
import ./examples
import ./plan { Plan }
import ./project { Project }
import ./run { Refusal, Run }
import ./words

data Shelf is Json { projects: List<Project>, next_id: Int }

var opened_at = Clock.now()

live shelf = storage.slot("shelf", Shelf { projects: examples.projects(@opened_at), next_id: 3 })

// Each tab has its own, so that opening a print in one doesn't move another.
live open_id = storage.slot("open", 0, area: :tab)

// The time that drying is shown by.
pub var now = Clock.now()

pub live projects = @shelf.value.projects
pub live is_unreadable = @shelf.is_unreadable
pub live open_project = @projects.first_where(it => it.id == @open_id.value) else @projects.first()

// A tab that hasn't chosen a print stays with the one that it showed, even if another tab adds one.
task stay_with_print {
  restart on @open_project?.id

  if @open_project is some(project) { open(project.id) }
}

task keep_time {
  loop {
    await sleep(1m)
    @now = Clock.now()
  }
}

// Changes a project's run and saves it. If the run refuses, this says why and returns false.
pub fn attempt(id: Int, step: pure fn(edit Run, Moment) fails Refusal) -> ignorable Bool {
  time = Clock.now()
  @now = time
  @shelf.change(shelf => {
    at = shelf.projects.find_where(project => project.id == id) else return false
    step(edit shelf.projects[at].run, time)
    true
  }) catch why {
    toasts.show(words.refusal(why), kind: :warning)
    false
  }
}

pub fn open(id: Int) { @open_id.set(id) }

// Puts a new print at the front of the shelf, and opens it.
pub fn add(picture: Picture, run: Run) {
  open(@shelf.change(shelf => {
    id = shelf.next_id
    shelf.next_id += 1
    shelf.projects.insert(0, Project { id, picture, run })
    id
  }))
}

pub fn revise(id: Int, plan: Plan, picture: Picture) -> Bool {
  if not attempt(id, (run, _) => run.revise(plan)) { return false }
  @shelf.change(
    shelf => for edit project in shelf.projects {
      if project.id == id { project.picture = picture }
    }
  )
  true
}

pub fn remove(id: Int) {
  @shelf.change(shelf => shelf.projects.retain(it => it.id != id))
}
