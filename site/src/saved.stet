// The shelf, as it's kept in the browser. Only this file can write it, and the proofs take on trust
// that `save` saves just what it says. So keep it to its change and its stamp.
import page { StorageArea }
import router
import storage
import ./change { Change }
import ./examples
import ./obstacle { Obstacle }
import ./stamps { Stamp }

var opened_at = Clock.now()
var area = move_old_shelf()

// What storage held when a save failed. The slot can't save over anything else, or take it in.
var failed_over: Text? = none

pub var is_out_of_date = false
var is_discarding = false

live slot = storage.slot("shelf", examples.first_shelf(@opened_at), area: @area)
live other_tabs = storage.watch("shelf", on.outside_change: read_again())

pub live projects = @slot.value.projects
pub live stamps = @slot.value.stamps
pub live is_unreadable = @slot.is_unreadable
pub live has_failed = @slot.has_failed

task guard_unsaved {
  run while @has_failed and not @is_discarding

  await router.ask_before_leaving("Leave, and lose the changes that couldn't be saved?")
}

// Makes a change to the newest shelf, which another tab may have saved. If it adds a print, this
// gives that print's id.
pub fn save(change: Change, stamp: Stamp) -> Int? {
  if @is_out_of_date { fail Obstacle.out_of_date }
  added = @slot.change(it => {
    it.stamp(stamp)
    change.apply(edit it)
  })

  @failed_over = if @has_failed { Storage.get(@area, "shelf") } else { none }
  added
}

// Takes in what another tab has saved, even if this one hasn't been told of it yet, or else finds
// that it's out of date. It is too if another tab has moved the shelf.
pub fn read_again() {
  @slot.read_again()
  if (@has_failed and Storage.get(@area, "shelf") != @failed_over)
      or (@area == :local and Storage.get(:unsent, "shelf") is not none) {
    @is_out_of_date = true
  }
}

// Only a reload makes the slot let go of what it couldn't save.
pub action discard_unsaved() {
  skip if running

  @is_discarding = true
  await next_draw()
  Nav.reload()
}

// Only `:unsent` outlasts a killed browser, and earlier versions saved in `:local`. This moves such
// a shelf if there's room for the copy, and returns the area to use.
pub fn move_old_shelf() -> StorageArea {
  claim before Storage.set(from, _, _) {
    from == :unsent or Storage.set(area: :unsent) returned true
  }

  if Storage.get(:unsent, "shelf") is not none { return :unsent }
  text = Storage.get(:local, "shelf") else return :unsent
  if not Storage.set(:unsent, "shelf", text) { return :local }
  _ = Storage.set(:local, "shelf", none)
  :unsent
}
