// The publisher's prints, which are saved in the browser, and the one that this tab has open.
import json { Json }
import storage
import ./examples
import ./project { Project }

data Shelf is Json { projects: List<Project>, next_id: Int }

var opened_at = Clock.now()

live shelf = storage.slot("shelf", Shelf { projects: examples.projects(@opened_at), next_id: 3 })

// The time that drying is shown by.
pub var now = Clock.now()

pub live projects = @shelf.value.projects
pub live open_project = @projects.first()

task keep_time {
  loop {
    await sleep(20s)
    @now = Clock.now()
  }
}
