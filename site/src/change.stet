// A change to the shelf, as a window keeps it in case another window's save wipes it out.
import ./art/picture { Picture }
import ./project { Identity, PrintRef, Project }
import ./run { Run }
import ./setup { Setup }
import ./shelf { Shelf }
import ./step { Step }

pub type Change = alter(PrintRef, Alteration) | add(Identity, Picture, Run)

pub type Alteration =
  // `replaced` is the entry that the window showed in place of this step's.
  | step(step: Step, made_at: Moment, replaced: Step?)
  | revise(opened: Setup, edited: Setup)

pub fn Alteration.apply(self, edit shelf: Shelf, print: PrintRef) {
  match self {
    :step(step, made_at, _) => shelf.change_run(print, run => step.apply(edit run, made_at))
    :revise(opened, edited) => shelf.revise(print, opened, edited)
  }
}

// Makes the change by all the usual rules. If it adds a print, this gives that print's id.
pub fn Change.apply(self, edit shelf: Shelf) -> Int? {
  match self {
    :add(identity, picture, run) => shelf.add(identity, picture, run)
    :alter(print, alteration) => {
      alteration.apply(edit shelf, print)
      none
    }
  }
}

// Whether making the change again would write over something else that another window has entered
// in the same field. A plan needs no such check, since it's merged.
pub fn Change.would_overwrite(self, projects: [Project]) -> Bool {
  :alter(print, :step(step, _, replaced)) = self else return false
  project = projects.first_where(it => print.refers_to(it)) else return false
  entered = step.entry_in(project.run)
  entered != replaced and entered != step
}
