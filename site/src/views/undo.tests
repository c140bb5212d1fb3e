// Undo and redo change only the field that the cursor is in.
import test_tabs { BrowserTab, css, open_tab }
import ../driver { flaw_on, number_edition, print_last_pass }

with test_tabs

fn set_aside_undo_and_put_back(tab: BrowserTab) {
  tab.click("Set it aside")
  tab.press("ctrl+z")
  tab.click("Put it back")
}

test "Ctrl+Z after a move doesn't put a misaligned sheet back in the edition" {
  set_time_limit(2m)
  tab = open_tab("/")
  tab.click("Open sheet 4")
  tab.type("Right, mm", "0.9")
  set_aside_undo_and_put_back(tab)
  expect tab.value("Right, mm") == "0.9" and tab.is_visible("Out of the edition")
  tab.reload()
  tab.click("Open sheet 4")
  expect tab.value("Right, mm") == "0.90" and flaw_on(tab, 4) == "Misaligned"

  print_last_pass(tab)
  number_edition(tab)
  expect tab.texts(css("#edition small"))
    == [15, 10, 5, 6, 1, 2, 12, 13, 8, 14].map(number => "Sheet {number}")
}

test "Ctrl+Z after a move doesn't erase a remark" {
  tab = open_tab("/")
  tab.type("Remark", "Torn corner")
  set_aside_undo_and_put_back(tab)
  expect tab.value("Remark") == "Torn corner"
}

test "typing can be undone and redone in its own field" {
  tab = open_tab("/")
  tab.type("Right, mm", "0.3")
  tab.press("tab")
  tab.type("Right, mm", "0.7")
  tab.press("ctrl+z")
  expect tab.value("Right, mm") == "0.3"
  tab.press("ctrl+shift+z")
  expect tab.value("Right, mm") == "0.7"
}
