// A print as a file, to keep safe or to take to another device.
import json
import widgets/toasts
import ./project { Project }
import ./run { Refusal }
import ./shelf { AlreadyHere }
import ./studio
import ./words

// The largest run that there can be is well under this.
const max_bytes = 4_000_000

pub fn download(project: Project) {
  name = "{project.run.plan.title}.json"
  Files.download(Files.from_bytes(name, "application/json", json.encode(project)))
}

// A backup opens only if its print isn't on the shelf, since one block gives only one edition.
pub action open(file: File) {
  queue if running

  text = if Files.size(file) <= max_bytes { await Files.read_text(file) } else { none }
  project = json.try_decode<Project>(text else "") else {
    toasts.show("That file isn't a backup of a print, or it has been damaged.", kind: :error)
    return
  }

  studio.add(project.identity(), project.picture, project.run) catch failure {
    match failure {
      Refusal(why) => studio.refuse(why)
      AlreadyHere(here) => {
        toasts.show(
          words.already_here(here.project.run, project.run),
          kind: :warning,
          duration: 20s,
        )
      }
    }

    return
  }

  toasts.show("“{project.run.plan.title}” has been added to your prints.", kind: :success)
}
