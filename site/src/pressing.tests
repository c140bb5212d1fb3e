import test_tabs { css, open_blank_tab, open_tab, wait }
import ./driver { drag, enter, flaw_on, hanging, inks_on }

with test_tabs

test "dragging a sheet to the pass on the press prints it, and that's saved" {
  tab = open_tab("/")
  drag(tab, 12, 4)
  tab.reload()
  expect hanging(tab, 3) == "9 10 11 13 14 15"
  expect hanging(tab, 4) == "1 2 3 4 5 6 7 8 12"
  expect inks_on(tab, 12).last() == "#2a566dff"
  expect tab.has_text(css("#sheet-12 .wet"), "24 h")
}

test "a sheet can't be dragged to a pass that's carved away, or not cut yet" {
  tab = open_tab("/")
  drag(tab, 16, 3)
  expect tab.is_visible("Pass 3 has been carved away, so no sheet can gain or lose it.")
  drag(tab, 9, 2)
  drag(tab, 1, 0)
  drag(tab, 1, 5)
  expect tab.is_visible("The block hasn't been cut for pass 5 yet.")
  expect [2, 3, 4].map(line => hanging(tab, line))
    == ["16", "9 10 11 12 13 14 15", "1 2 3 4 5 6 7 8"]
}

test "a sheet that was left behind is printed only as a variant" {
  tab = open_tab("/")
  drag(tab, 16, 4)
  expect tab.is_visible("Print sheet 16 as a variant?")
  tab.click("Cancel")
  expect hanging(tab, 2) == "16"
  drag(tab, 16, 4)
  tab.click("Print a variant")
  expect hanging(tab, 4) == "1 2 3 4 5 6 7 8 16"
  expect inks_on(tab, 16).size == 3 and flaw_on(tab, 16) == "Missed a pass"
}

test "dragging a sheet back takes off the pass on the press" {
  tab = open_tab("/")
  drag(tab, 3, 3)
  tab.click("Take it off")
  expect hanging(tab, 3) == "3 9 10 11 12 13 14 15"
  expect flaw_on(tab, 3) == ""
}

test "saying no to taking a pass back leaves the pass and its notes" {
  tab = open_tab("/")
  tab.click("Open sheet 3")
  tab.click("Take back pass 4")
  expect tab.is_visible("Take pass 4, Deep teal, off sheet 3?")
  if each(true, false) { tab.click("Cancel") } else { tab.press("escape") }
  expect not tab.is_visible("Take pass 4, Deep teal, off sheet 3?")
  expect hanging(tab, 4) == "1 2 3 4 5 6 7 8" and flaw_on(tab, 3) == "Misaligned"
}

test "a sheet that nobody was asked about isn't taken to be dry" {
  (tab, other) = (open_tab("/"), open_tab("/"))
  tab.click("Open sheet 16")
  tab.click("Print pass 4")
  other.click("Open sheet 16")
  enter(other, "Drying time, hours", "700")
  tab.click("Print a variant")
  expect hanging(tab, 2) == "16" and tab.is_visible("That sheet is still wet.")
  expect tab.has_text(css("#sheet-16 .wet"), "534 h")
}

test "a sheet that's set aside goes back to its own line" {
  tab = open_tab("/")
  drag(tab, 9, 6)
  expect hanging(tab, 6) == "9" and flaw_on(tab, 9) == "Set aside"
  drag(tab, 9, 4)
  expect hanging(tab, 3) == "9 10 11 12 13 14 15"
}

test "a drag that's canceled prints nothing" {
  tab = open_tab("/")
  tab.hover(css("#sheet-9"))
  tab.pointer_down()
  tab.point_at(css("#line-4 ul"), 30.0, 30.0)
  wait(100ms)
  expect tab.texts(css(".aimed h3")) == ["4. Deep teal"]
  expect tab.texts(css(".closed h3")) == ["Blank paper", "1. Straw", "2. Apricot", "5. Blue black"]
  tab.press("escape")
  tab.pointer_up()
  expect hanging(tab, 3) == "9 10 11 12 13 14 15"
}

test "a sheet can be moved by the keys" {
  tab = open_tab("/")
  tab.press_in("Move Sheet 9", "space")
  tab.press("down")
  tab.press("space")
  expect hanging(tab, 4) == "1 2 3 4 5 6 7 8 9"
}

test "a line can be marked dry, and paper can be added" {
  tab = open_tab("/")
  tab.click("Mark 8 dry")
  expect tab.count(css(".wet")) == 0
  tab.click("Add a sheet")
  expect hanging(tab, 0) == "17" and flaw_on(tab, 17) == "Missed a pass"
}

test "a sheet can be dropped on a line's name" {
  tab = open_tab("/")
  tab.drag(css("#sheet-9"), css("#line-6 h3"))
  expect hanging(tab, 6) == "9"
}

test "a finger prints a sheet by tapping its peg, and then the line" {
  tab = open_blank_tab()
  tab.add_touch_screen()
  tab.resize(390, 800)
  tab.visit("/")
  tab.tap("Move Sheet 9")
  tab.tap(css("#sheet-2"))
  expect hanging(tab, 4) == "1 2 3 4 5 6 7 8 9"
  expect tab.count(css("dialog")) == 0
}
