// The publisher's prints. Other files can read a Shelf, but can change it only through the methods
// here, each of which has to keep the type's claims.
import json { Json }
import ./art/picture { Picture }
import ./obstacle { Obstacle }
import ./project { Identity, PrintRef, Project }
import ./run { Run, respects_carving }
import ./setup { Setup }
import ./stamps { Stamp, Stamps }
import ./step { Step }

pub type Shelf {
  pub readonly projects: List<Project>,
  next_id: Int,
  pub readonly stamps: Stamps = Stamps(),
}
  // No two prints share an id, and a deleted print's is never given to another.
  // allow(slow-guard): the browser's storage holds no more than a few thousand prints.
  claim every later, project in @projects {
    project.id < @next_id and every earlier in 0..later { @projects[earlier].id != project.id }
  }
  claim every method { @next_id >= old @next_id }
  claim every method except [remove] { follows(old self, self) }
  claim every method { adds_no_twin(old self, self) }

pub Shelf is Json

pub fn Shelf.new(prints: [(Picture, Run)]) -> Shelf {
  Shelf {
    projects: List.filled_by(prints.size, at => Project {
      id: at + 1,
      picture: prints[at].0,
      run: prints[at].1,
    }),
    next_id: prints.size + 1,
  }
}

// Puts a new print at the front, and returns its id.
pub fn Shelf.add(edit self, identity: Identity, picture: Picture, run: Run) -> Int {
  claim fails == old @projects.any(it => it.identity() == identity)
  claim if fails { self == old self } else { result >= old @next_id }
  claim if succeeds {
    @projects == [Project { id: result, picture, run, known_as: identity }] + old @projects
  }

  if @projects.first_where(it => it.identity() == identity) is some(project) {
    fail Obstacle.already_here(project.run, run)
  }

  id = @next_id
  @next_id += 1
  @projects.insert(0, Project { id, picture, run, known_as: identity })
  id
}

pub fn Shelf.take_step(edit self, print: PrintRef, step: Step, now: Moment) {
  claim only_print_differs(old self, self, print.id)
  claim if succeeds { has_print(old self, print) }

  at = @position(print)
  step.apply(edit @projects[at].run, now) catch why { fail Obstacle.refused(why) }
}

// Saves the edits to a form that began as `opened`.
pub fn Shelf.revise(edit self, print: PrintRef, opened: Setup, edited: Setup) {
  claim only_print_differs(old self, self, print.id)
  claim if fails { self == old self } else { has_print(old self, print) }
  claim if succeeds {
    every at, was in old @projects {
      was.id != print.id or setup.merge(opened, edited, was.setup()) == @projects[at].setup()
    }
  }

  at = @position(print)
  merged = setup.merge(opened, edited, @projects[at].setup()) else fail Obstacle.plan_changed
  @projects[at].run.revise(merged.plan) catch why { fail Obstacle.refused(why) }
  @projects[at].picture = merged.picture

  // A print that goes by its title and artist is still known by the old ones.
  @projects[at].known_as = print.identity
}

pub fn Shelf.remove(edit self, print: PrintRef) {
  claim succeeds == has_print(old self, print)
  claim if fails {
    self == old self
  } else {
    @projects == old @projects.filter(it => it.id != print.id)
  }

  id = @projects[@position(print)].id
  @projects.retain(it => it.id != id)
}

pub fn Shelf.stamp(edit self, stamp: Stamp) {
  claim @projects == old @projects and @stamps.has(stamp)

  @stamps.add(stamp)
}

// Finds a print that's about to be changed, which another window may have deleted.
fn Shelf.position(self, print: PrintRef) -> Size {
  claim succeeds == has_print(self, print)

  @projects.find_where(it => print.refers_to(it)) else fail Obstacle.print_is_gone(print.title)
}

spec fn has_print(shelf: Shelf, print: PrintRef) -> Bool {
  any it in shelf.projects { it.id == print.id and it.identity() == print.identity }
}

// The two shelves have the same prints in the same order, and only this one may have changed.
spec fn only_print_differs(before: Shelf, after: Shelf, id: Int) -> Bool {
  after.projects.size == before.projects.size and every at, was in before.projects {
    after.projects[at].id == was.id and (was.id == id or after.projects[at] == was)
  }
}

// No print that's new is the same print as another. This isn't a rule of every Shelf, since an
// earlier version may have saved one print twice, and that shelf still has to open.
pub spec fn adds_no_twin(before: Shelf, after: Shelf) -> Bool {
  every it in after.projects {
    before.projects.any(was => was.id == it.id)
      or every other in after.projects { other.id == it.id or other.identity() != it.identity() }
  }
}

// Every print is still there as the same print, and its run hasn't been turned back.
pub spec fn follows(before: Shelf, after: Shelf) -> Bool {
  every was in before.projects {
    after.projects.any(it => it.id == was.id) and every it in after.projects {
      it.id != was.id or (it.identity() == was.identity() and run_follows(was.run, it.run))
    }
  }
}

spec fn run_follows(before: Run, after: Run) -> Bool {
  if before.is_numbered() { after == before } else { respects_carving(before, after) }
}
