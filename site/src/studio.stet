// The publisher's prints, which are saved in the browser, and the one that this tab has open.
import page
import storage
import widgets/toasts
import ./art/picture { Picture }
import ./change { Alteration, Change }
import ./journal
import ./obstacle { Obstacle }
import ./project { Identity, PrintRef, Project }
import ./run { Refusal, Run }
import ./saved
import ./setup { Setup }
import ./step { Step }
import ./views/entry
import ./words

// Each tab has its own, so that opening a print in one doesn't move another.
live open_id = storage.slot("open", 0, area: :tab)

// The time that drying is shown by.
pub var now = Clock.now()

pub live projects = saved.projects
pub live is_unreadable = saved.is_unreadable
pub live open_project = @projects.first_where(it => it.id == @open_id.value) else @projects.first()

// A tab that hasn't chosen a print stays with the one that it showed, even if another tab adds one.
task stay_with_print {
  restart on @open_project?.id

  if @open_project is some(project) { open(project.id) }
}

task keep_time {
  loop {
    await sleep(1m)
    @now = Clock.now()
  }
}

// Changes a project's run and saves it. If the run refuses, this says why.
pub fn attempt(project: Project, step: Step) {
  @now = Clock.now()
  alter(project, :step(step, @now, step.entry_in(project.run))) catch why { refuse(why) }
}

// The same, for a step that needs a yes each time, and so isn't made again if it's wiped out.
pub fn attempt_once(project: Project, step: pure fn(edit Run) fails Refusal) {
  @now = Clock.now()
  print = PrintRef(project)
  journal.save(print.title, none, it => it.change_run(print, step)) catch why { refuse(why) }
}

pub fn open(id: Int) { @open_id.set(id) }

// Puts a print at the front of the shelf and opens it, or fails if it's there already.
pub fn add(identity: Identity, picture: Picture, run: Run) {
  change = Change.add(identity, picture, run)
  open(journal.save(run.plan.title, change, it => it.add(identity, picture, run)))
}

pub fn begin(picture: Picture, run: Run) { add(:token(page.uuid()), picture, run) }

pub fn revise(project: Project, opened: Setup, edited: Setup) {
  @now = Clock.now()
  alter(project, :revise(opened, edited))
}

pub fn remove(project: Project) {
  journal.remove(PrintRef(project)) catch why { refuse(why) }
}

fn alter(project: Project, alteration: Alteration) {
  print = PrintRef(project)
  journal.save(print.title, :alter(print, alteration), it => alteration.apply(edit it, print))
}

pub fn refuse(why: Obstacle) {
  text = words.obstacle(why)
  match why {
    :already_here(_, _) => toasts.show(text, kind: :warning, duration: 20s)
    :print_is_gone(_) => journal.tell_of_loss(text)
    // A field saves as its page is hidden, and a refusal then has to wait until the page is shown.
    _ if not Window.is_visible() => entry.hold_notice(text)
    :out_of_date => warn_once(text)
    else => toasts.show(text, kind: :warning)
  }
}

// Each key of a remark is refused, so this toast takes the place of its last one.
action warn_once(text: Text) {
  restart if running

  _ = await toasts.show_with_button(text, "OK", kind: :warning, duration: 5s)
}
