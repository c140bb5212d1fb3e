// The publisher's prints, which are saved in the browser, and the one that this tab has open.
import json { Json }
import storage
import widgets/toasts
import ./examples
import ./project { Project }
import ./run { Refusal, Run }
import ./words

data Shelf is Json { projects: List<Project>, next_id: Int }

var opened_at = Clock.now()

live shelf = storage.slot("shelf", Shelf { projects: examples.projects(@opened_at), next_id: 3 })

// The time that drying is shown by.
pub var now = Clock.now()

pub live projects = @shelf.value.projects
pub live open_project = @projects.first()

task keep_time {
  loop {
    await sleep(20s)
    @now = Clock.now()
  }
}

// Changes a project's run and saves it. If the run refuses, this says why and returns false.
pub fn attempt(id: Int, step: pure fn(edit Run, Moment) fails Refusal) -> ignorable Bool {
  time = Clock.now()
  @now = time
  @shelf.change(shelf => {
    at = shelf.projects.find_where(project => project.id == id) else return false
    step(edit shelf.projects[at].run, time)
    true
  }) catch why {
    toasts.show(words.refusal(why), kind: :warning)
    false
  }
}
