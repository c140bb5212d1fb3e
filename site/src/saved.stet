// The shelf, as it's kept in the browser. Only this file can write it, and the proofs take on trust
// that `change` and `remove` save just what they say. So keep each to its one line.
import storage
import ./examples
import ./shelf { Shelf, advance }

var opened_at = Clock.now()

live slot = storage.slot("shelf", examples.first_shelf(@opened_at))

pub live projects = @slot.value.projects
pub live is_unreadable = @slot.is_unreadable

// Takes a step on the newest shelf, which another tab may have saved.
pub fn change<R: Owned, E>(step: pure fn(edit Shelf) -> R fails E) -> R fails E {
  @slot.change(it => advance(edit it, step))
}

pub fn remove(id: Int) { @slot.change(it => it.remove(id)) }
