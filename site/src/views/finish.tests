import test_tabs { css, open_tab }
import ../driver { drag, go_to_last_pass, hanging, number_edition, print_last_pass }

with test_tabs

test "there's nothing to number before a sheet has the last pass" {
  tab = open_tab("/")
  go_to_last_pass(tab)
  expect tab.is_disabled("Sort the edition")
  tab.click("Edition")
  expect tab.is_visible("Nothing to number yet")
}

test "nothing on the board changes once the edition is numbered" {
  tab = open_tab("/")
  print_last_pass(tab)
  number_edition(tab)
  tab.click("Board")
  drag(tab, 7, 6)
  expect tab.is_visible("The edition has been numbered, so nothing can change.")
  expect hanging(tab, 6) == "" and tab.is_disabled("Right, mm")
  expect tab.texts(css("aside .badge")) == ["Variant"]
}
