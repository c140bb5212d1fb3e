import test_tabs { css, open_tab }
import ../driver { Exit, drag_by_finger, flaw_on, leave, open_tablet }

with test_tabs

test "an offset that's being typed is kept when a finger drags the next sheet" {
  tab = open_tablet()
  tab.type("Right, mm", "3")
  drag_by_finger(tab, 9, 4)
  expect tab.texts(css("aside h2")) == ["Sheet 9"]
  expect (flaw_on(tab, 1), flaw_on(tab, 9)) == ("Misaligned", "")
}

test "whatever is being typed is saved to its own sheet, however it's left" {
  set_time_limit(3m)
  (field, text) = each(("Right, mm", "3.00"), ("Ink used", "Mud"), ("Keep for number", "7"))
  tab = open_tablet()
  tab.type(field, text)
  leave(tab, Exit.all[each(0..Exit.all.size)])
  expect open_tab("/").value(field) == text
}

test "on a phone, whatever is being typed is saved however its sheet is closed" {
  set_time_limit(2m)
  (field, text) =
    each(("Down, mm", "-3.00"), ("Drying time, hours", "30.0"), ("Keep for number", "7"))
  tab = open_tablet()
  tab.resize(390, 800)
  tab.tap(css("#sheet-1"))
  tab.type(field, text)
  if each(true, false) { tab.tap("Done") } else { tab.press("escape") }
  expect tab.count(css("dialog")) == 0
  tab.tap(css("#sheet-1"))
  expect tab.value(field) == text
}

test "an entry that's refused is reported, even if a finger's drag or Escape takes its field away" {
  by_drag = each(true, false)
  tab = open_tablet()
  if not by_drag { tab.resize(390, 800) }
  tab.tap(css("#sheet-1"))
  tab.type("Right, mm", "25")
  if by_drag { drag_by_finger(tab, 9, 4) } else { tab.press("escape") }
  expect tab.is_visible(
    "“25” isn't valid there, so it wasn't saved. This takes -20 to 20 mm, to two decimal places."
  )
}
