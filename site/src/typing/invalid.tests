import test_tabs { BrowserTab, css, open_tab }
import ../driver { Exit, enter, keep_for_number, leave, open_tablet, set_edition_size }

with test_tabs

const shift_rule = "-20 to 20 mm, to two decimal places"
const drying_rule = "0 to 720 hours, to one decimal place"
const number_rule = "a whole number from 1 to 10"

// How many times the page says that a field takes this.
fn mentions(tab: BrowserTab, rule: Str) -> Int {
  tab.screen().split_text("takes {rule}.").list().size - 1
}

test "each of a sheet's numbers says what it takes, whatever is wrong with the entry" {
  set_time_limit(3m)
  (field, rule) =
    each(("Right, mm", shift_rule), ("Down, mm", shift_rule), ("Drying time, hours", drying_rule))
  tab = open_tab("/")
  before = tab.value(field)
  for text in ["721", "-21", "0.755", "1 mm", ""] {
    tab.reload()
    enter(tab, field, text)
    expect tab.value(field) == before and mentions(tab, rule) == 1
  }
}

test "a refused entry is told what's allowed, however its field is left" {
  set_time_limit(3m)
  exit = Exit.all[each(0..Exit.all.size)]
  tab = open_tablet()
  tab.type("Right, mm", "25")
  leave(tab, exit)
  if exit == :hide { tab.show() }
  expect mentions(tab, shift_rule) == 1
  tab.reload()
  expect mentions(tab, shift_rule) == 0
}

test "on a phone, a refused entry is told what's allowed, however its field is left" {
  set_time_limit(3m)
  tab = open_tablet()
  tab.resize(390, 800)
  tab.tap(css("#sheet-1"))
  tab.type("Drying time, hours", "1.25")
  way = each("enter", "escape", "Done")
  if way == "Done" { tab.tap(way) } else { tab.press(way) }
  expect mentions(tab, drying_rule) == 1
}

test "a sheet stays kept for its number if another is refused, and the range is given" {
  set_time_limit(3m)
  tab = open_tab("/")
  keep_for_number(tab, 9, "1")
  for text in ["0", "2.5", "seven", "11", "201", "-1", ""] {
    tab.reload()
    keep_for_number(tab, 9, text)
    expect tab.value("Keep for number") == "1" and mentions(tab, number_rule) == 1
    expect tab.texts(css(".kept")) == ["Kept: no. 1"] and not tab.screen().contains("1 to 200")
  }
}

test "the range of a sheet's number follows the plan" {
  tab = open_tab("/")
  set_edition_size(tab, 7)
  keep_for_number(tab, 9, each("8", "seven"))
  expect mentions(tab, "a whole number from 1 to 7") == 1 and tab.count(css(".kept")) == 0
}

test "a refused number is told its range, however its field is left" {
  set_time_limit(3m)
  (text, exit) = (each("11", "seven", ""), Exit.all[each(0..Exit.all.size)])
  tab = open_tablet()
  keep_for_number(tab, 1, "3")
  tab.type("Keep for number", text)
  leave(tab, exit)
  if exit == :hide { tab.show() }
  expect mentions(tab, number_rule) == 1
  tab.reload()
  expect mentions(tab, number_rule) == 0 and tab.value("Keep for number") == "3"
}

test "on a phone, a refused number is told its range, however its field is left" {
  set_time_limit(3m)
  tab = open_tablet()
  tab.resize(390, 800)
  tab.tap(css("#sheet-1"))
  tab.type("Keep for number", each("0", "11"))
  way = each("enter", "escape", "Done")
  if way == "Done" { tab.tap(way) } else { tab.press(way) }
  expect mentions(tab, number_rule) == 1 and tab.count(css(".kept")) == 0
}

// A test can't read the browser's bubble, which is given the field's title.
test "every number in the plan's form has words for what it takes" {
  tab = open_tab("/")
  tab.click("New print")
  expect tab.count(css("dialog input[inputmode]")) == 10
  expect tab.count(css("dialog input[inputmode]:not([title])")) == 0
  expect tab.attribute("Hours that pass 1 takes to dry", "title") == "This takes {drying_rule}."
}
