import test_tabs { BrowserTab, css, open_tab }
import ./driver {
  delete_print, go_to_last_pass, hanging, open_print, prints, set_aside, start_print,
}
import ./windows { stored_shelf }

with test_tabs

// The outline of the block's picture.
fn picture_in(tab: BrowserTab) -> Text {
  tab.attribute(css("#surface-0 path:last-child"), "d") else panic("the block has no picture")
}

test "prints that are begun in two tabs are printed and deleted separately" {
  (tab, other) = (open_tab("/"), open_tab("/"))
  start_print(tab, "Moth")
  start_print(other, "Wren")
  tab.click("Print the 16 waiting")
  other.click("Add a sheet")
  expect tab.texts(css("h1")) == ["Moth"] and hanging(tab, 0) == ""
  expect other.texts(css(".counts")) == ["0 printed, 17 waiting, 0 out of the edition"]

  delete_print(other)
  tab.reload()
  expect prints(tab)
    == ["Moth (pass 1 of 5)", "Heron at Dusk (pass 4 of 5)", "Harbor Light (numbered)"]
}

test "a new picture goes to the print that's being revised, and to no other" {
  tab = open_tab("/")
  heron = picture_in(tab)
  start_print(tab, "Moth")
  expect picture_in(tab) == heron
  tab.click("Edit plan")
  tab.click("Lighthouse")
  tab.click("Save the plan")
  expect picture_in(tab) != heron
  open_print(tab, "Heron at Dusk (pass 4 of 5)")
  expect picture_in(tab) == heron
}

test "if one of several sheets is refused, none of them is printed or marked dry" {
  (tab, other) = (open_tab("/"), open_tab("/"))
  go_to_last_pass(tab)
  tab.click("Print the 12 waiting")
  set_aside(other, 15)
  before = stored_shelf(other)
  tab.click("It's dry, so print")
  expect tab.is_visible("That sheet is set aside. Put it back first.")
  expect hanging(tab, 5) == "" and tab.stored(:unsent, "shelf") == before
}

test "each tab keeps its own print open, even after a reload" {
  (tab, other) = (open_tab("/"), open_tab("/"))
  open_print(tab, "Harbor Light (numbered)")
  tab.reload()
  expect tab.is_visible("8, numbered 1/8 to 8/8")
  start_print(tab, "Moth")
  expect other.texts(css("h1")) == ["Heron at Dusk"]
}

test "a print is deleted after a question, and the examples don't come back" {
  tab = open_tab("/")
  for answer in ["Cancel", "Delete", "Delete"] {
    expect not tab.is_visible("No prints yet")
    tab.click("More")
    tab.click("Delete this print…")
    tab.click(answer)
  }

  tab.reload()
  expect tab.is_visible("No prints yet")
}
