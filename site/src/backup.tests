import test_tabs { BrowserTab, css, open_tab }
import ./driver { go_to_last_pass, hanging }

with test_tabs

fn back_up(tab: BrowserTab) -> Text {
  tab.click("More")
  tab.click("Download a backup")
  tab.downloads()[0].text()
}

fn restore(tab: BrowserTab, text: Str) {
  tab.add_file("backup.json", "application/json", text)
  tab.type(css("header input[type=file]"), "backup.json")
}

test "a backup opens in another browser, beside the prints that are there" {
  (tab, other) = (open_tab("/"), open_tab("/", browser: "phone"))
  go_to_last_pass(tab)
  restore(other, back_up(tab))
  expect hanging(other, 4) == "1 2 3 4 5 6 7 8 9 10 12 13 14 15"
  other.click("Your prints")
  expect other.texts(css("[role=menuitemradio]"))
    == ["Heron at Dusk (pass 5 of 5)", "Heron at Dusk (pass 4 of 5)", "Harbor Light (numbered)"]
}

test "a backup whose sheets have a pass that the block hasn't reached is turned down" {
  tab = open_tab("/")
  restore(tab, back_up(tab).replace(`"surface":3`, `"surface":2`))
  expect tab.is_visible("That file isn't a backup of a print, or it has been damaged.")
  expect tab.has_text(css(".press"), "Pass 4 of 5")
}

test "an older backup of a print that's on the shelf doesn't turn it back" {
  tab = open_tab("/")
  older = back_up(tab)
  go_to_last_pass(tab)
  restore(tab, older)
  tab.click("Your prints")
  expect tab.texts(css("[role=menuitemradio]"))
    == ["Heron at Dusk (pass 4 of 5)", "Heron at Dusk (pass 5 of 5)", "Harbor Light (numbered)"]
}
