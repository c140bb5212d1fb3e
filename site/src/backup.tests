import test_tabs { BrowserTab, css, open_tab }
import ./driver { back_up, delete_print, go_to_last_pass, hanging, restore, start_print }

with test_tabs

// The menu of prints, from top to bottom.
fn prints(tab: BrowserTab) -> List<Text> {
  tab.click("Your prints")
  listed = tab.texts(css("[role=menuitemradio]"))
  tab.press("escape")
  listed
}

fn rename(tab: BrowserTab, title: Str) {
  tab.click("Edit plan")
  tab.type("Title", title)
  tab.click("Save the plan")
}

test "a backup opens in another browser, beside the prints that are there" {
  (tab, other) = (open_tab("/"), open_tab("/", browser: "phone"))
  go_to_last_pass(tab)
  delete_print(other)
  restore(other, back_up(tab))
  expect hanging(other, 4) == "1 2 3 4 5 6 7 8 9 10 12 13 14 15"
  expect prints(other) == ["Heron at Dusk (pass 5 of 5)", "Harbor Light (numbered)"]
}

test "a backup whose sheets have a pass that the block hasn't reached is turned down" {
  tab = open_tab("/")
  restore(tab, back_up(tab).replace(`"surface":3`, `"surface":2`))
  expect tab.is_visible("That file isn't a backup of a print, or it has been damaged.")
  expect tab.has_text(css(".press"), "Pass 4 of 5")
}

test "a backup is refused while its print is on the shelf, and opens once that's deleted" {
  tab = open_tab("/")
  older = back_up(tab)
  go_to_last_pass(tab)
  restore(tab, older)
  expect prints(tab) == ["Heron at Dusk (pass 5 of 5)", "Harbor Light (numbered)"]
  expect tab.is_visible(
    "This print is already here as “Heron at Dusk”, on pass 5 of 5, and the backup is on pass 4 of 5. "
      + "Deleting the print lets the backup open."
  )

  delete_print(tab)
  restore(tab, older)
  expect prints(tab) == ["Heron at Dusk (pass 4 of 5)", "Harbor Light (numbered)"]
}

test "a renamed print is the same print, and another with its title isn't" {
  (tab, other) = (open_tab("/"), open_tab("/", browser: "phone"))
  start_print(tab, "Moth")
  moth = back_up(tab)
  rename(tab, "Wren")
  restore(tab, moth)
  expect prints(tab).size == 3 and tab.has_text(css("body"), "already here as “Wren”")

  start_print(other, "Moth")
  restore(other, moth)
  expect prints(other).size == 4 and not other.has_text(css("body"), "already here")
  restore(other, moth)
  expect prints(other).size == 4 and other.has_text(css("body"), "already here as “Moth”")
}
