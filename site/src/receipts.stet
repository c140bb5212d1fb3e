// A window that's closed or reloaded can't see that its last change was wiped out. So each leaves a
// receipt under a key of its own, which any other window can hold against the shelf.
import json { Json }
import ./notices
import ./saved
import ./stamps { Stamp }
import ./words

const prefix = "receipt/"

// A window that's still open has this long to make its change again, or to tell of it itself.
const grace = 3s

// No save that's still on its way can wipe out a change that's this old.
const lifetime = 1h

// `latest` has the number of the window's latest change to each print, by its title.
data Receipt { window: Text, latest: Map<Text, Size>, left_at: Moment }

Receipt is Json { is_saved = true }

var overdue = List<Receipt>()

live lost_titles = Set.of(@overdue.flat_map(it => missing_titles(it)))

pub fn leave(window: Str, latest: Map<Text, Size>) {
  receipt = Receipt { window, latest, left_at: Clock.now() }
  _ = Storage.set(:local, prefix + window, json.encode(receipt))
}

task check_receipts {
  // A window that couldn't save doesn't have the saved shelf's stamps.
  run while not saved.has_failed
  restart on saved.stamps

  await sleep(grace)
  saved.read_again()
  @overdue = []
  for key in Storage.keys(:local).filter(it => it.starts_with(prefix)) {
    receipt = json.try_decode<Receipt>(Storage.get(:local, key) else "") else continue
    if saved.stamps.is_empty() {
      throw_away(receipt)
    } else if not missing_titles(receipt).is_empty() {
      @overdue.push(receipt)
    } else if Clock.now() - receipt.left_at > lifetime {
      throw_away(receipt)
    }
  }
}

// Every window shows this until one dismisses it, or until the change turns up after all.
task tell_of_losses {
  restart on @lost_titles

  if @lost_titles.is_empty() { return }
  await notices.show_until_dismissed(words.maybe_lost(@lost_titles.keys()))
  for receipt in @overdue { throw_away(receipt) }
  @overdue = []
}

fn missing_titles(receipt: Receipt) -> List<Text> {
  var titles = List<Text>()
  for title, number in receipt.latest {
    if not saved.stamps.has(Stamp { window: receipt.window, number }) { titles.push(title) }
  }

  titles
}

pub fn throw_away(receipt: Receipt) { _ = Storage.set(:local, prefix + receipt.window, none) }
