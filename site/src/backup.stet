// A print as a file, to keep safe or to take to another device.
import json
import ./notices
import ./project { Project }
import ./studio

// The largest run that there can be is well under this.
const max_bytes = 4_000_000

pub fn download(project: Project) {
  name = "{project.run.plan.title}.json"
  Files.download(Files.from_bytes(name, "application/json", json.encode(project)))
}

// A backup opens only if its print isn't on the shelf, since one block gives only one edition.
pub action open(file: File) {
  queue if running

  text = if Files.size(file) <= max_bytes { await Files.read_text(file) } else { none }
  project = json.try_decode<Project>(text else "") else return notices.refuse_backup()
  studio.restore(project) catch why { return notices.refuse(why) }
  notices.tell_of_added_print(project.run.plan.title)
}
