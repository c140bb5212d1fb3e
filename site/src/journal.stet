// The changes that this window has saved. A browser has no lock on its storage, so when two windows
// save at nearly the same time, the later shelf lacks the earlier change. Its stamps show that, and
// the window then makes its change again, or says that it's lost.
import json { Json }
import page
import storage
import widgets/toasts
import ./change { Change }
import ./obstacle { Obstacle }
import ./project { PrintRef }
import ./receipts
import ./saved
import ./shelf { Shelf }
import ./stamps { Stamp, settled_after }
import ./studio
import ./words

// A window that was asleep doesn't act on what the publisher meant some time ago.
const remade_within = 1m

data RecentChange { stamp: Stamp, made_at: Moment, title: Text, change: Change? }

data Losses is Json { notices: List<Text> = [] }

// A reloaded page counts as a new window.
var window = page.uuid()
var last_number: Size = 0
var recent_changes = List<RecentChange>()

// The notices that haven't been dismissed, which outlast a reload.
live losses = storage.slot("losses", Losses {}, area: :tab, shows_notice: false)

task follow_stamps {
  restart on saved.stamps

  catch_up()
}

task show_earlier_losses {
  for text in @losses.value.notices { show_loss(text) }
}

// Saves a step on the print that has this title. If that's wiped out, `change` is made in its
// place.
pub fn save<R: Owned>(
  title: Str,
  change: Change?,
  step: pure fn(edit Shelf) -> R fails Obstacle,
) -> R fails Obstacle {
  stamp = next_stamp()
  answer = saved.change(stamp, step)
  remember(stamp, title, change)
  answer
}

pub fn remove(print: PrintRef) {
  stamp = next_stamp()
  if saved.projects.any(it => print.refers_to(it)) {
    saved.remove(print.id, stamp)
    remember(stamp, print.title, none)
  } else if saved.projects.any(it => it.identity() == print.identity) {
    tell_of_loss(words.lost(print.title))
  }
}

pub fn tell_of_loss(text: Str) {
  if @losses.value.notices.has(text) { return }
  @losses.change(it => it.notices.push(text))
  show_loss(text)
}

action show_loss(text: Text) {
  overlap if running

  _ = await toasts.show_with_button(text, "OK", kind: :error, duration: 0s)
  @losses.change(it => it.notices.retain(other => other != text))
}

// A stamp stands for this window's earlier changes too, so those have to be dealt with first.
fn next_stamp() -> Stamp {
  saved.read_again()
  catch_up()
  @last_number = max(@last_number, saved.stamps.highest) + 1
  Stamp { window: @window, number: @last_number }
}

fn remember(stamp: Stamp, title: Str, change: Change?) {
  @recent_changes.retain(it => it.stamp.number > stamp.number - settled_after)
  @recent_changes.push(RecentChange { stamp, made_at: Clock.now(), title, change })
  leave_receipt()
}

// What couldn't be saved has a warning of its own.
fn leave_receipt() {
  if saved.has_failed { return }
  receipts.leave(@window, Map.of(@recent_changes, it => (it.title, it.stamp.number)))
}

fn catch_up() {
  // Without stamps there's no telling what's missing, and a change could be made twice.
  is_known = not saved.stamps.is_empty()
  missing = @recent_changes.filter(it => not saved.stamps.has(it.stamp))
  for recent in missing {
    if is_known and remake(recent) { continue }
    @recent_changes.retain(it => it.stamp != recent.stamp)
    leave_receipt()
    tell_of_loss(if is_known { words.lost(recent.title) } else { words.maybe_lost([recent.title]) })
  }
}

// The change keeps its stamp, so it's never on one shelf twice.
fn remake(recent: RecentChange) -> Bool {
  change = recent.change else return false
  if Clock.now() - recent.made_at > remade_within or change.would_overwrite(saved.projects) {
    return false
  }

  added = saved.change(recent.stamp, it => change.apply(edit it)) catch _ { return false }
  if added is some(id) { studio.open(id) }
  true
}
