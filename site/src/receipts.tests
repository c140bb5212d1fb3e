import test_tabs { BrowserTab, css, open_tab, wait }
import ./driver { enter, flaw_on, hanging }
import ./windows { race, save_over, twin_of }

with test_tabs

fn is_warned(tab: BrowserTab) -> Bool {
  tab.count(css(".toast"), showing: "A change to “Heron at Dusk” may have been lost") == 1
}

test "a change that's wiped out after its window has gone is told of, until that's dismissed" {
  set_time_limit(2m)
  (tab, other) = (open_tab("/"), open_tab("/"))
  twin = twin_of(tab)
  tab.type("Right, mm", "0.9")
  tab.reload()
  twin.click("Add a sheet")
  save_over(other, twin)
  for it in [tab, other] { it.reload() }
  wait(1m)
  expect is_warned(tab) and is_warned(other) and flaw_on(tab, 1) == ""

  other.click("Add a sheet")
  wait(1m)
  expect is_warned(tab)
  tab.click("OK")
  tab.reload()
  wait(1m)
  expect not is_warned(tab)
}

test "a window that's still open sees to its own change, and no other tells of it" {
  tab = open_tab("/")
  theirs = each("Down, mm", "Right, mm")
  race(tab, it => enter(it, "Right, mm", "0.9"), it => enter(it, theirs, "0.1"))
  other = open_tab("/")
  wait(1m)
  expect other.count(css(".toast")) == 0 and not is_warned(tab)
}

test "the receipt of a change that was saved says nothing, and is thrown away in time" {
  set_time_limit(2m)
  tab = open_tab("/")
  tab.click("Add a sheet")
  expect tab.stored_keys(:local).count(it => it.starts_with(prefix)) == 1
  wait(2h)
  tab.reload()
  wait(1m)
  expect tab.count(css(".toast")) == 0 and hanging(tab, 0) == "17"
  expect tab.stored_keys(:local).count(it => it.starts_with(prefix)) == 0
}
