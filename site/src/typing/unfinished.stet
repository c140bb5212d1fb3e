// A sheet's fields save when they lose the focus. One that goes while it still has the focus would
// take its entry with it, as happens at a finger's drag, at Escape or at a reload.
import browser
import ../notices

// Has the field that's being typed in save. Await this before taking fields off the page.
pub fn finish() {
  field = focused_field() else return
  field.blur()
  await next_draw()

  // Stet's own notice of a refused entry comes only when it's the person who leaves the field.
  if not field.validity.valid and not field.value.is_blank() {
    notices.refuse_entry(field.value, field.title)
  }
}

// A page is hidden before it's closed or reloaded, and a phone may discard it at any time after.
task finish_when_hidden {
  document.on_visibilitychange(_ => if document.hidden and focused_field() is some(it) {
    it.blur()
  })
}

fn focused_field() -> HTMLInputElement? {
  field = try document.active_element?.as<HTMLInputElement>()
  if field.matches(".inspector input") { field } else { none }
}
