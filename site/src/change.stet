// Everything that the page does to the shelf is a Change. It's a value, so that a window can keep
// it, and make it again if another window's save wipes it out.
import ./art/picture { Picture }
import ./project { Identity, PrintRef, Project }
import ./run { Run }
import ./setup { Setup }
import ./shelf { Shelf, adds_no_twin, follows }
import ./step { Step }

pub type Change =
  | add(Identity, Picture, Run)
  | revise(print: PrintRef, opened: Setup, edited: Setup)
  // `replaced` is the entry that the window showed in place of this step's.
  | step(print: PrintRef, step: Step, made_at: Moment, replaced: Step?)
  | remove(PrintRef)

// Makes the change by all the usual rules. If it adds a print, this gives that print's id.
pub fn Change.apply(self, edit shelf: Shelf) -> Int? {
  claim self is :remove(_) or follows(old shelf, shelf)
  claim adds_no_twin(old shelf, shelf)
  claim before Run.take_back(_, _, _) { self is :step(_, :take_back(_, _), _, _) }

  // No change touches two prints.
  claim every one in old shelf.projects {
    every other in old shelf.projects {
      one.id == other.id or shelf.projects.has(one) or shelf.projects.has(other)
    }
  }

  match self {
    :add(identity, picture, run) => return shelf.add(identity, picture, run)
    :revise(print, opened, edited) => shelf.revise(print, opened, edited)
    :step(print, step, made_at, _) => shelf.take_step(print, step, made_at)
    :remove(print) => shelf.remove(print)
  }

  none
}

// The title of the print that it's about.
pub fn Change.title(self) -> Text {
  match self {
    :add(_, _, run) => run.plan.title
    :revise(print, _, _) | :step(print, _, _, _) | :remove(print) => print.title
  }
}

// A deletion or a take-back needs a yes each time, so it's never made again.
pub fn Change.needs_a_yes(self) -> Bool { self is :remove(_) | :step(_, :take_back(_, _), _, _) }

// Whether making the change again would write over something else that another window has entered
// in the same field. A plan needs no such check, since it's merged.
pub fn Change.would_overwrite(self, projects: [Project]) -> Bool {
  :step(print, step, _, replaced) = self else return false
  project = projects.first_where(it => print.refers_to(it)) else return false
  entered = step.entry_in(project.run)
  entered != replaced and entered != step
}
