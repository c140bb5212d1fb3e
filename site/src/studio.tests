import test_tabs { BrowserTab, css, open_tab }
import ./driver { hanging }

with test_tabs

fn start_print(tab: BrowserTab, title: Str) {
  tab.click("New print")
  tab.type("Title", title)
  tab.click("Start the run")
}

fn open_print(tab: BrowserTab, label: Str) {
  tab.click("Your prints")
  tab.click(label)
}

// The outline of the block's picture.
fn picture_in(tab: BrowserTab) -> Text {
  tab.attribute(css("#surface-0 path:last-child"), "d") else panic("the block has no picture")
}

test "prints that are begun in two tabs are printed and deleted separately" {
  (tab, other) = (open_tab("/"), open_tab("/"))
  start_print(tab, "Moth")
  start_print(other, "Wren")
  tab.click("Print the 16 waiting")
  other.click("Add a sheet")
  expect tab.texts(css("h1")) == ["Moth"] and hanging(tab, 0) == ""
  expect other.texts(css(".counts")) == ["0 printed, 17 waiting, 0 out of the edition"]

  other.click("More")
  other.click("Delete this print…")
  other.click("Delete")
  tab.reload()
  tab.click("Your prints")
  expect tab.texts(css("[role=menuitemradio]"))
    == ["Moth (pass 1 of 5)", "Heron at Dusk (pass 4 of 5)", "Harbor Light (numbered)"]
}

test "a new picture goes to the print that's being revised, and to no other" {
  tab = open_tab("/")
  heron = picture_in(tab)
  start_print(tab, "Moth")
  expect picture_in(tab) == heron
  tab.click("Edit plan")
  tab.click("Lighthouse")
  tab.click("Save the plan")
  expect picture_in(tab) != heron
  open_print(tab, "Heron at Dusk (pass 4 of 5)")
  expect picture_in(tab) == heron
}
