// A sheet's fields save when they lose the focus. One that goes while it still has the focus would
// take its entry with it, as happens at a finger's drag, at Escape or at a reload.
import browser
import ../notices

// Has the field that's being typed in save. Await this before taking fields off the page.
pub fn finish() {
  field = focused_field() else return
  field.blur()
  await next_draw()

  // Stet's own notice of a refused entry comes only when it's the person who leaves the field.
  if is_refused(field) and not field.value.is_blank() {
    notices.refuse_entry(field.value, field.title)
  }
}

// A page is hidden before it's closed or reloaded, and a phone may discard it at any time after.
task finish_when_hidden {
  document.on_visibilitychange(_ => if document.hidden and focused_field() is some(it) {
    it.blur()
  })
}

// Stet says only "This isn't valid." of an entry that it refuses. So each field for a number has a
// title that says what it takes, and this puts that in the notice, or in a form's bubble.
task explain_refusals {
  document.on_input(event => if refusing_field(event) is some(it) {
    it.set_custom_validity(it.title)
  })

  document.on_change(event => if refusing_field(event) is some(it) {
    it.set_custom_validity(it.title)

    // Stet puts an emptied field back without a notice.
    if document.hidden or it.value.is_blank() { notices.refuse_entry(it.value, it.title) }
  })
}

// The browser has one history for all its fields, and would undo the latest typing wherever it was.
task confine_undo {
  document.on_beforeinput(event => {
    is_undo = event.input_type is "historyUndo" | "historyRedo"
    if is_undo and event.target?.as<Element>() != document.active_element {
      event.prevent_default()
    }
  })
}

fn is_refused(field: HTMLInputElement) -> Bool { not field.validity.valid }

fn refusing_field(event: Event) -> HTMLInputElement? {
  field = try event.target?.as<HTMLInputElement>()
  if field.matches("[title]") and is_refused(field) { field } else { none }
}

fn focused_field() -> HTMLInputElement? {
  field = try document.active_element?.as<HTMLInputElement>()
  if field.matches(".inspector input") { field } else { none }
}
