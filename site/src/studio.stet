// What the page's controls call to change the shelf. Each function here builds a Change, which
// `journal.save` remembers and `saved.save` applies and stores.
import page
import ./art/picture { Picture }
import ./journal
import ./notices
import ./project { PrintRef, Project }
import ./run { Run }
import ./saved
import ./setup { Setup }
import ./step { Step }
import ./words

// The time that drying is shown by.
pub var now = Clock.now()

task keep_time {
  loop {
    await sleep(1m)
    @now = Clock.now()
  }
}

// Changes a project's run and saves it. If the run refuses, this says why.
pub fn attempt(project: Project, step: Step) {
  @now = Clock.now()
  journal.save(:step(PrintRef(project), step, @now, step.entry_in(project.run))) catch why {
    notices.refuse(why)
  }
}

pub fn begin(picture: Picture, run: Run) { journal.save(:add(:token(page.uuid()), picture, run)) }

// Adds the print from a backup, or fails if it's on the shelf already.
pub fn restore(project: Project) {
  journal.save(:add(project.identity(), project.picture, project.run))
}

pub fn revise(project: Project, opened: Setup, edited: Setup) {
  @now = Clock.now()
  journal.save(:revise(PrintRef(project), opened, edited))
}

// It's no loss if another window has deleted the print first, unless it's back under another id.
pub fn remove(project: Project) {
  print = PrintRef(project)
  journal.save(:remove(print)) catch why {
    if saved.projects.any(it => print.refers_to(it)) {
      notices.refuse(why)
    } else if saved.projects.any(it => it.identity() == print.identity) {
      notices.tell_of_loss(words.lost(print.title))
    }
  }
}
