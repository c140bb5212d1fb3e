// The publisher's prints, which are saved in the browser, and the one that this tab has open.
import page
import storage
import widgets/toasts
import ./art/picture { Picture }
import ./journal
import ./obstacle { Obstacle }
import ./project { PrintRef, Project }
import ./run { Run }
import ./saved
import ./setup { Setup }
import ./step { Step }
import ./views/entry
import ./words

// Each tab has its own, so that opening a print in one doesn't move another.
live open_id = storage.slot("open", 0, area: :tab)

// The time that drying is shown by.
pub var now = Clock.now()

pub live projects = saved.projects
pub live is_unreadable = saved.is_unreadable
pub live open_project = @projects.first_where(it => it.id == @open_id.value) else @projects.first()

// A tab that hasn't chosen a print stays with the one that it showed, even if another tab adds one.
task stay_with_print {
  restart on @open_project?.id

  if @open_project is some(project) { open(project.id) }
}

task keep_time {
  loop {
    await sleep(1m)
    @now = Clock.now()
  }
}

// Changes a project's run and saves it. If the run refuses, this says why.
pub fn attempt(project: Project, step: Step) {
  @now = Clock.now()
  journal.save(:step(PrintRef(project), step, @now, step.entry_in(project.run))) catch why {
    refuse(why)
  }
}

pub fn open(id: Int) { @open_id.set(id) }

pub fn begin(picture: Picture, run: Run) { journal.save(:add(:token(page.uuid()), picture, run)) }

// Adds the print from a backup, or fails if it's on the shelf already.
pub fn restore(project: Project) {
  journal.save(:add(project.identity(), project.picture, project.run))
}

pub fn revise(project: Project, opened: Setup, edited: Setup) {
  @now = Clock.now()
  journal.save(:revise(PrintRef(project), opened, edited))
}

// It's no loss if another window has deleted the print first, unless it's back under another id.
pub fn remove(project: Project) {
  print = PrintRef(project)
  journal.save(:remove(print)) catch why {
    if saved.projects.any(it => print.refers_to(it)) {
      refuse(why)
    } else if saved.projects.any(it => it.identity() == print.identity) {
      journal.tell_of_loss(words.lost(print.title))
    }
  }
}

pub fn refuse(why: Obstacle) {
  text = words.obstacle(why)
  match why {
    :already_here(_, _) => toasts.show(text, kind: :warning, duration: 20s)
    :print_is_gone(_) => journal.tell_of_loss(text)
    // A field saves as its page is hidden, and a refusal then has to wait until the page is shown.
    _ if not Window.is_visible() => entry.hold_notice(text)
    :out_of_date => warn_once(text)
    else => toasts.show(text, kind: :warning)
  }
}

// Each key of a remark is refused, so this toast takes the place of its last one.
action warn_once(text: Text) {
  restart if running

  _ = await toasts.show_with_button(text, "OK", kind: :warning, duration: 5s)
}
