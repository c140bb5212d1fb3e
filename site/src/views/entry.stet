// A sheet's fields save when they lose the focus. One that goes while it still has the focus would
// take its entry with it, as happens at a finger's drag, at Escape or at a reload.
import browser

// Has the field that's being typed in save. Await this before taking fields off the page.
pub fn finish() {
  if leave_field() { await next_draw() }
}

// A page is hidden before it's closed or reloaded, and a phone may discard it at any time after.
task finish_when_hidden {
  document.on_visibilitychange(_ => if document.hidden { _ = leave_field() })
}

fn leave_field() -> Bool {
  field = document.active_element?.as<HTMLInputElement>() else return false
  field.blur()
  true
}
