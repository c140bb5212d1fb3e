// Undo and redo change only the field that the cursor is in.
import browser

// The browser has one history for all its fields, and would undo the latest typing wherever it was.
task confine_undo {
  document.on_beforeinput(event => {
    is_undo = event.input_type is "historyUndo" | "historyRedo"
    if is_undo and event.target?.as<Element>() != document.active_element {
      event.prevent_default()
    }
  })
}
