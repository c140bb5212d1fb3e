// The shelf, as it's kept in the browser. Only this file can write it, and the proofs take on trust
// that `change` and `remove` save just what they say. So keep each to its step and its stamp.
import page { StorageArea }
import router
import storage
import ./examples
import ./shelf { Shelf, advance }
import ./stamps { Stamp }

var opened_at = Clock.now()
var area = move_old_shelf()

live slot = storage.slot("shelf", examples.first_shelf(@opened_at), area: @area)

pub live projects = @slot.value.projects
pub live stamps = @slot.value.stamps
pub live is_unreadable = @slot.is_unreadable
pub live has_failed = @slot.has_failed

task guard_unsaved {
  run while @has_failed

  await router.ask_before_leaving("Leave, and lose the changes that couldn't be saved?")
}

// Takes a step on the newest shelf, which another tab may have saved.
pub fn change<R: Owned, E>(stamp: Stamp, step: pure fn(edit Shelf) -> R fails E) -> R fails E {
  @slot.change(it => {
    it.stamp(stamp)
    advance(edit it, step)
  })
}

pub fn remove(id: Int, stamp: Stamp) {
  @slot.change(it => {
    it.stamp(stamp)
    it.remove(id)
  })
}

// Takes in what another tab has saved, even if this one hasn't been told of it yet.
pub fn read_again() { @slot.read_again() }

// Only `:unsent` outlasts a killed browser, and earlier versions saved in `:local`. This moves such
// a shelf if there's room for the copy, and returns the area to use.
pub fn move_old_shelf() -> StorageArea {
  claim before Storage.set(from, _, _) {
    from == :unsent or Storage.set(area: :unsent) returned true
  }

  if Storage.get(:unsent, "shelf") is not none { return :unsent }
  text = Storage.get(:local, "shelf") else return :unsent
  if not Storage.set(:unsent, "shelf", text) { return :local }
  _ = Storage.set(:local, "shelf", none)
  :unsent
}
