import json
import test_tabs { BrowserTab, css, open_blank_tab, open_tab }
import ./driver { go_to_last_pass, hanging }
import ./run { Run }
import ./samples { three_colors }

with test_tabs

// A browser in which an earlier version of the page saved a print of three sheets.
fn earlier_visitor() -> BrowserTab {
  tab = open_blank_tab()
  tab.store(:local, "shelf", json.encode(Shelf([(:heron, Run(three_colors(), 3))])))
  tab
}

test "a shelf that an earlier version saved is moved, and goes on from there" {
  tab = earlier_visitor()
  tab.visit("/")
  tab.click("Add a sheet")
  tab.reload()
  expect tab.texts(css("h1")) == ["Study"] and hanging(tab, 0) == "1 2 3 4"
  expect tab.stored(:local, "shelf") is none
}

test "a shelf that there's no room to move is used where it is, and moved later" {
  tab = earlier_visitor()
  tab.set_storage_full(true)
  tab.visit("/")
  expect tab.stored(:unsent, "shelf") is none
  tab.set_storage_full(false)
  tab.click("Add a sheet")
  tab.reload()
  expect hanging(tab, 0) == "1 2 3 4" and tab.stored(:local, "shelf") is none
}

test "a shelf that has been moved isn't replaced by an older one" {
  tab = earlier_visitor()
  older = tab.stored(:local, "shelf") else panic("it has just been stored")
  tab.visit("/")
  tab.click("Add a sheet")
  tab.store(:local, "shelf", older)
  tab.reload()
  expect hanging(tab, 0) == "1 2 3 4" and tab.stored(:local, "shelf") == older
}

test "while a carving is unsaved, the page says so and asks before it's left" {
  tab = open_tab("/")
  tab.set_storage_full(true)
  tab.click("Add a sheet")
  tab.click("Dismiss")
  go_to_last_pass(tab)
  expect tab.has_text(css("main"), "aren't saved")
  tab.reload()
  expect tab.browser_messages() == ["Leave site?"]
}

test "an unsaved carving is in a backup, and is saved with the next change once there's room" {
  tab = open_tab("/")
  tab.set_storage_full(true)
  go_to_last_pass(tab)
  tab.click("More")
  tab.click("Download a backup")
  expect tab.downloads()[0].text().contains(`"surface":4`)
  tab.set_storage_full(false)
  tab.click("Add a sheet")
  expect not tab.has_text(css("main"), "aren't saved")
  tab.reload()
  expect tab.browser_messages() == [] and tab.has_text(css(".press"), "Pass 5 of 5")
}
