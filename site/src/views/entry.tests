import test_tabs { BrowserTab, css, open_tab }
import ../driver { Exit, leave, open_tablet }

with test_tabs

const shift_rule = "-20 to 20 mm, to two decimal places"
const drying_rule = "0 to 720 hours, to one decimal place"

// How many times the page says that a field takes this.
fn mentions(tab: BrowserTab, rule: Str) -> Int {
  tab.screen().split_text("takes {rule}.").list().size - 1
}

test "each of a sheet's numbers says what it takes, whatever is wrong with the entry" {
  set_time_limit(3m)
  (field, rule) =
    each(("Right, mm", shift_rule), ("Down, mm", shift_rule), ("Drying time, hours", drying_rule))
  tab = open_tab("/")
  before = tab.value(field)
  for text in ["721", "-21", "0.755", "1 mm", ""] {
    tab.reload()
    tab.type(field, text)
    tab.press("tab")
    expect tab.value(field) == before and mentions(tab, rule) == 1
  }
}

test "a refused entry is told what's allowed, however its field is left" {
  set_time_limit(3m)
  exit = Exit.all[each(0..Exit.all.size)]
  tab = open_tablet()
  tab.type("Right, mm", "25")
  leave(tab, exit)
  if exit == :hide { tab.show() }
  expect mentions(tab, shift_rule) == 1
  tab.reload()
  expect mentions(tab, shift_rule) == 0
}

test "on a phone, a refused entry is told what's allowed, however its field is left" {
  set_time_limit(3m)
  tab = open_tablet()
  tab.resize(390, 800)
  tab.tap(css("#sheet-1"))
  tab.type("Drying time, hours", "1.25")
  way = each("enter", "escape", "Done")
  if way == "Done" { tab.tap(way) } else { tab.press(way) }
  expect mentions(tab, drying_rule) == 1
}

// A test can't read the browser's bubble, which is given the field's title.
test "every number in the plan's form has words for what it takes" {
  tab = open_tab("/")
  tab.click("New print")
  expect tab.count(css("dialog input[inputmode]")) == 10
  expect tab.count(css("dialog input[inputmode]:not([title])")) == 0
  expect tab.attribute("Hours that pass 1 takes to dry", "title") == "This takes {drying_rule}."
}
