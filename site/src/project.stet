import json { Json }
import ./art/picture { Picture }
import ./run { Run }
import ./setup { Setup }

// What tells a print from every other, in any browser. A new print gets a random token. The
// examples, and prints that an earlier version began, go by a title and an artist.
pub type Identity = token(Text) | named(title: Text, artist: Text)

pub Identity is Json

// One print, as it's kept on the studio's shelf. Its id means nothing on another shelf.
pub data Project is Json { key id: Int, picture: Picture, run: Run, known_as: Identity? = none }

// A print as a window showed it. The id alone won't do, since two windows that add a print at the
// same moment give theirs the same one.
pub data PrintRef { id: Int, identity: Identity, title: Text }

pub fn Project.identity(self) -> Identity {
  @known_as else :named(@run.plan.title, @run.plan.artist)
}

pub fn Project.setup(self) -> Setup { Setup { plan: @run.plan, picture: @picture } }

pub fn PrintRef.new(project: Project) -> PrintRef {
  PrintRef { id: project.id, identity: project.identity(), title: project.run.plan.title }
}

pub fn PrintRef.refers_to(self, project: Project) -> Bool {
  project.id == @id and project.identity() == @identity
}
