// Stet says only "This isn't valid." of an entry that it refuses. So each field for a number has a
// title that says what it takes, and this puts that in the notice, or in a form's bubble.
import browser
import ../notices

task explain_refusals {
  document.on_input(event => if refusing_field(event) is some(it) {
    it.set_custom_validity(it.title)
  })

  document.on_change(event => if refusing_field(event) is some(it) {
    it.set_custom_validity(it.title)

    // Stet puts an emptied field back without a notice.
    if document.hidden or it.value.is_blank() { notices.refuse_entry(it.value, it.title) }
  })
}

fn refusing_field(event: Event) -> HTMLInputElement? {
  field = try event.target?.as<HTMLInputElement>()
  if field.matches("[title]") and not field.validity.valid { field } else { none }
}
