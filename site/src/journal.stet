// The changes that this window has saved. A browser has no lock on its storage, so when two windows
// save at nearly the same time, the later shelf lacks the earlier change. Its stamps show that, and
// the window then makes its change again, or says that it's lost.
import page
import ./change { Change }
import ./notices
import ./receipts
import ./saved
import ./selection
import ./stamps { Stamp, settled_after }
import ./words

// A window that was asleep doesn't act on what the publisher meant some time ago.
const remade_within = 1m

data RecentChange { stamp: Stamp, made_at: Moment, change: Change }

// A reloaded page counts as a new window.
var window = page.uuid()
var last_number: Size = 0
var recent_changes = List<RecentChange>()

task follow_stamps {
  restart on saved.stamps

  catch_up()
}

// Saves a change, and remembers it in case it's wiped out.
pub fn save(change: Change) {
  stamp = next_stamp()
  save_and_open(change, stamp)
  @recent_changes.retain(it => it.stamp.number > stamp.number - settled_after)
  @recent_changes.push(RecentChange { stamp, made_at: Clock.now(), change })
  leave_receipt()
}

// A new print is opened, and so is one that's added again under another id.
fn save_and_open(change: Change, stamp: Stamp) {
  if saved.save(change, stamp) is some(added) { selection.open(added) }
}

// A stamp stands for this window's earlier changes too, so those have to be dealt with first.
fn next_stamp() -> Stamp {
  saved.read_again()
  catch_up()
  @last_number = max(@last_number, saved.stamps.highest) + 1
  Stamp { window: @window, number: @last_number }
}

// What couldn't be saved has a warning of its own.
fn leave_receipt() {
  if saved.has_failed { return }
  receipts.leave(@window, Map.of(@recent_changes, it => (it.change.title(), it.stamp.number)))
}

fn catch_up() {
  // Without stamps there's no telling what's missing, and a change could be made twice.
  is_known = not saved.stamps.is_empty()
  missing = @recent_changes.filter(it => not saved.stamps.has(it.stamp))
  for recent in missing {
    if is_known and remake(recent) { continue }
    @recent_changes.retain(it => it.stamp != recent.stamp)
    leave_receipt()
    title = recent.change.title()
    notices.tell_of_loss(if is_known { words.lost(title) } else { words.maybe_lost([title]) })
  }
}

// The change keeps its stamp, so it's never on one shelf twice.
fn remake(recent: RecentChange) -> Bool {
  if recent.change.needs_a_yes()
      or Clock.now() - recent.made_at > remade_within
      or recent.change.would_overwrite(saved.projects) {
    return false
  }

  save_and_open(recent.change, recent.stamp) catch _ { return false }
  true
}
