// Every toast that the page shows. The other files say what happened, and this one decides how that
// looks, how long it stays and whether it outlasts a reload.
import browser
import json { Json }
import storage
import widgets/toasts
import ./obstacle { Obstacle }
import ./words

data Losses is Json { notices: List<Text> = [] }

// The notices of lost changes that haven't been dismissed.
live losses = storage.slot("losses", Losses {}, area: :tab, shows_notice: false)

// A field saves as its page is hidden or reloaded. A refusal then waits here until the page is
// shown.
live held = storage.slot("notice", "", area: :tab)

// Says why a change wasn't made.
pub fn refuse(why: Obstacle) {
  text = words.obstacle(why)
  match why {
    :print_is_gone(_) => tell_of_loss(text)
    :already_here(_, _) => toasts.show(text, kind: :warning, duration: 20s)
    _ if document.hidden => hold(text)
    :out_of_date => warn_once(text)
    else => toasts.show(text, kind: :warning)
  }
}

// Says that an entry wasn't saved, and what its field takes.
pub fn refuse_entry(entry: Str, rule: Str) {
  text = words.invalid_entry(entry, rule)
  if document.hidden { hold(text) } else { warn_for_longer(text) }
}

// Says that a change is lost. That stays until it's dismissed, even after a reload.
pub fn tell_of_loss(text: Str) {
  if @losses.value.notices.has(text) { return }
  @losses.change(it => it.notices.push(text))
  show_loss(text)
}

// Shows a notice of a loss, and waits until it's dismissed. It goes if the caller is stopped.
pub fn show_until_dismissed(text: Str) {
  _ = await toasts.show_with_button(text, "OK", kind: :error, duration: 0s)
}

pub fn refuse_backup() {
  toasts.show("That file isn't a backup of a print, or it has been damaged.", kind: :error)
}

pub fn tell_of_added_print(title: Str) {
  toasts.show("“{title}” has been added to your prints.", kind: :success)
}

fn hold(text: Str) { @held.set(text) }

task tell_when_shown {
  show_held()
  document.on_visibilitychange(_ => show_held())
}

fn show_held() {
  if document.hidden or @held.value.is_empty() { return }
  warn_for_longer(@held.value)
  hold("")
}

fn warn_for_longer(text: Str) { toasts.show(text, kind: :warning, duration: 10s) }

// Each key of a remark is refused, so this toast takes the place of its last one.
action warn_once(text: Text) {
  restart if running

  _ = await toasts.show_with_button(text, "OK", kind: :warning, duration: 5s)
}

task show_earlier_losses {
  for text in @losses.value.notices { show_loss(text) }
}

action show_loss(text: Text) {
  overlap if running

  await show_until_dismissed(text)
  @losses.change(it => it.notices.retain(other => other != text))
}
