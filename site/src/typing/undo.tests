import test_tabs { BrowserTab, css, open_tab }
import ../driver { enter, flaw_on, go_to_last_pass, number_edition, sheets }

with test_tabs

fn set_aside_undo_and_put_back(tab: BrowserTab) {
  tab.click("Set it aside")
  tab.press("ctrl+z")
  tab.click("Put it back")
}

test "Ctrl+Z after a move doesn't put a misaligned sheet back in the edition" {
  set_time_limit(2m)
  tab = open_tab("/")
  tab.click("Open sheet 4")
  tab.type("Right, mm", "0.9")
  set_aside_undo_and_put_back(tab)
  expect tab.value("Right, mm") == "0.9" and tab.is_visible("Out of the edition")
  tab.reload()
  tab.click("Open sheet 4")
  expect tab.value("Right, mm") == "0.90" and flaw_on(tab, 4) == "Misaligned"

  go_to_last_pass(tab)
  for label in ["Print the 11 waiting", "It's dry, so print"] { tab.click(label) }
  number_edition(tab)
  expect tab.texts(css("#edition small")) == sheets([15, 10, 5, 6, 1, 2, 12, 13, 8, 14])
}

test "Ctrl+Z after a move doesn't erase a remark" {
  tab = open_tab("/")
  tab.type("Remark", "Torn corner")
  set_aside_undo_and_put_back(tab)
  expect tab.value("Remark") == "Torn corner"
}

test "typing can be undone and redone in its own field" {
  tab = open_tab("/")
  enter(tab, "Right, mm", "0.3")
  tab.type("Right, mm", "0.7")
  tab.press("ctrl+z")
  expect tab.value("Right, mm") == "0.3"
  tab.press("ctrl+shift+z")
  expect tab.value("Right, mm") == "0.7"
}

const sheet_fields: List<Text> = [
  "Keep for number", "Right, mm", "Down, mm", "Drying time, hours", "Ink used", "Remark",
]

const plan_fields: List<Text> = ["Title", "Edition size", "Ink of pass 5", "Paper"]

// Presses a key, and expects no field to change but the one that has the focus, which stays there.
fn press_at(tab: BrowserTab, fields: [Text], place: Str, key: Str) {
  others = fields.filter(field => field != place)
  before = others.map(field => tab.value(field))
  tab.press_in(place, key)
  expect others.map(field => tab.value(field)) == before and tab.is_focused(place)
}

test "whichever field was typed in, undo and redo leave it alone from anywhere else" {
  set_time_limit(3m)
  (fields, button) = each((sheet_fields, "Set it aside"), (plan_fields, "Cancel"))
  tab = open_tab("/")
  if fields == plan_fields { tab.click("Edit plan") }
  for at, field in fields {
    elsewhere = [fields[(at + 1) % fields.size], button]
    tab.type(field, "7")
    for place in elsewhere { press_at(tab, fields, place, "ctrl+z") }

    // This leaves something to redo.
    tab.type(field, "8")
    press_at(tab, fields, field, "ctrl+z")
    for place in elsewhere {
      for key in ["ctrl+shift+z", "ctrl+y"] { press_at(tab, fields, place, key) }
    }
  }
}

test "undo does nothing while nothing has the focus" {
  tab = open_tab("/")
  tab.type("Right, mm", "0.9")
  tab.click(css("h1"))
  tab.press("ctrl+z")
  expect tab.value("Right, mm") == "0.9"
}

test "undo doesn't reach the fields of a sheet that has been closed" {
  tab = open_tab("/")
  tab.type("Right, mm", "0.9")
  tab.type("Remark", "Torn corner")
  tab.click("Open sheet 2")
  for place in ["Remark", "Set it aside"] { press_at(tab, sheet_fields, place, "ctrl+z") }
  tab.click("Open sheet 1")
  expect tab.value("Right, mm") == "0.90" and tab.value("Remark") == "Torn corner"
}
