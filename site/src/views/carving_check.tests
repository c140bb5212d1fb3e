import test_tabs { BrowserTab, css, open_tab }
import ../driver {
  drag, edit_plan, flaw_on, go_to_last_pass, hanging, set_aside, set_edition_size, sheets,
}

with test_tabs

test "the press counts the good sheets" {
  tab = open_tab("/")
  expect tab.texts(css(".counts")) == ["6 printed, 6 waiting, 4 out of the edition"]
  expect tab.texts(css(".supply")) == ["12 good sheets for an edition of 10 (2 to spare)."]
  drag(tab, 9, 4)
  drag(tab, 10, 6)
  drag(tab, 1, 6)
  expect tab.texts(css(".counts")) == ["6 printed, 4 waiting, 6 out of the edition"]
  expect ["printed", "waiting", "out"].map(kind => tab.count(css(".tally .{kind}"))) == [6, 4, 6]
  expect tab.texts(css(".supply.warning"))
    == ["10 good sheets for an edition of 10 (none to spare)."]
}

test "the check lists who would be left behind, and a loss has to be accepted" {
  tab = open_tab("/")
  tab.click("Carve for pass 5…")
  expect tab.texts(css("#left-behind li")) == sheets([9, 10, 12, 13, 14, 15])
  expect tab.has_text(css("#stragglers"), "sheets 11 and 16.")
  expect tab.texts(css("#verdict"))
    == ["After carving: 6 good sheets for an edition of 10 (4 short)."]
  expect tab.is_disabled("Carve the block")

  tab.click("I accept the loss")
  tab.click("Not yet")
  tab.click("Carve for pass 5…")
  expect tab.is_disabled("Carve the block")

  tab.click("I accept the loss")
  tab.click("Carve the block")
  expect flaw_on(tab, 9) == "Missed a pass"
  expect tab.texts(css(".counts")) == ["0 printed, 6 waiting, 10 out of the edition"]
}

test "a carving that costs nothing needs no second thought" {
  tab = open_tab("/")
  tab.click("Print the 6 waiting")
  expect hanging(tab, 3) == "11"
  tab.click("Carve for pass 5…")
  expect tab.is_visible("No good sheet would be left behind")
  expect tab.has_text(css("#verdict"), "12 good sheets for an edition of 10 (2 to spare).")
  expect tab.is_enabled("Carve the block")
}

test "a clean sheet that's set aside isn't called lost while it could be put back" {
  tab = open_tab("/")
  for number in [9, 11] { set_aside(tab, number) }
  tab.click("Print the 5 waiting")
  tab.click("Carve for pass 5…")
  expect tab.texts(css("#stragglers"))
    == ["Also without this pass, but already out of the edition: sheets 11 and 16."]
  expect tab.is_visible("Set aside, and lost for good unless put back: sheet 9.")
  expect tab.has_text(css("#verdict"), "11 good sheets") and not tab.is_visible("I accept the loss")
  tab.click("Carve the block")
  expect tab.has_text(css(".press"), "Pass 5 of 5")
}

test "backing out of a carving leaves the block as it was" {
  tab = open_tab("/")
  tab.click("Print the 6 waiting")
  tab.click("Carve for pass 5…")
  if each(true, false) { tab.click("Not yet") } else { tab.press("escape") }
  expect not tab.is_visible("Before you carve") and tab.has_text(css(".press"), "Pass 4 of 5")
}

test "an acceptance can be withdrawn" {
  tab = open_tab("/")
  tab.click("Carve for pass 5…")
  tab.click("I accept the loss")
  expect tab.is_enabled("Carve the block")
  tab.click("I accept the loss")
  expect tab.is_disabled("Carve the block")
}

test "wet sheets are printed only once the publisher says that they're dry" {
  tab = open_tab("/")
  tab.click("Mark 8 dry")
  go_to_last_pass(tab)
  tab.click("Print the 12 waiting")
  expect tab.is_visible("Is the ink on sheets 9, 10, 12, 13, 14 and 15 dry?")
  tab.click("Wait")
  expect hanging(tab, 5) == ""
  tab.click("Print the 12 waiting")
  tab.click("It's dry, so print")
  expect hanging(tab, 5) == "1 2 4 5 6 8 9 10 12 13 14 15"
}

test "a loss that grows in another tab has to be accepted again" {
  (tab, other) = (open_tab("/"), open_tab("/"))
  tab.click("Carve for pass 5…")
  tab.click("I accept the loss")
  drag(other, 1, 6)
  expect tab.has_text(css("#verdict"), "5 short")
  expect tab.is_disabled("Carve the block")
}

test "a carving in another tab closes this tab's check, and refuses its late print" {
  (checking, printing, carving) = (open_tab("/"), open_tab("/"), open_tab("/"))
  checking.click("Carve for pass 5…")
  drag(printing, 16, 4)
  go_to_last_pass(carving)

  expect not checking.is_visible("Before you carve")
  printing.click("Print a variant")
  expect printing.is_visible("Pass 4 has been carved away, so no sheet can gain or lose it.")
  expect hanging(carving, 2) == "16"
}

test "leaving one good sheet behind has to be accepted, even if enough remain" {
  tab = open_tab("/")
  tab.click("Print the 6 waiting")
  tab.click("Take back pass 4")
  tab.click("Take it off")
  tab.click("Carve for pass 5…")
  expect tab.is_visible("1 good sheet would be left behind")
  expect tab.has_text(css("#verdict.success"), "(1 to spare)")
  expect tab.is_disabled("Carve the block")
}

test "a shortage has to be accepted, even if no good sheet is left behind" {
  tab = open_tab("/")
  tab.click("Print the 6 waiting")
  set_edition_size(tab, 12)
  tab.click("Carve for pass 5…")
  expect tab.is_enabled("Carve the block") and not tab.is_visible("I accept the loss")
  tab.click("Not yet")

  set_edition_size(tab, 13)
  tab.click("Carve for pass 5…")
  expect tab.is_visible("No good sheet would be left behind")
  expect tab.has_text(css("#verdict"), "(1 short)") and tab.is_disabled("Carve the block")
  tab.click("I accept the loss")
  tab.click("Carve the block")
  expect tab.has_text(css(".press"), "Pass 5 of 5")
}

test "a shortage that comes from a larger edition in another tab has to be accepted again" {
  (tab, other) = (open_tab("/"), open_tab("/"))
  set_edition_size(tab, 5)
  tab.click("Carve for pass 5…")
  tab.click("I accept the loss")
  expect tab.has_text(css("#verdict"), "(1 to spare)") and tab.is_enabled("Carve the block")
  set_edition_size(other, 12)
  expect tab.has_text(css("#verdict"), "(6 short)")
  expect tab.is_disabled("Carve the block")
}

test "the supply counts the planned proofs, and being short of one has to be accepted" {
  tab = open_tab("/")
  edit_plan(tab, [("Artist's proofs", "1")])
  expect tab.texts(css(".supply"))
    == ["12 good sheets for an edition of 10 and 1 proof (1 to spare)."]
  edit_plan(tab, [("Artist's proofs", "2"), ("Printer's proofs", "1")])
  short = "12 good sheets for an edition of 10 and 3 proofs (1 short)."
  expect tab.texts(css(".supply")) == [short]

  tab.click("Print the 6 waiting")
  tab.click("Carve for pass 5…")
  expect tab.is_visible("No good sheet would be left behind")
  expect tab.texts(css("#verdict")) == ["After carving: {short}"]
    and tab.is_disabled("Carve the block")
  tab.click("I accept the loss")
  tab.click("Carve the block")
  expect tab.has_text(css(".press"), "Pass 5 of 5")
}

test "the check shows the block before and after, and colors a shortage as a danger" {
  tab = open_tab("/")
  tab.click("Carve for pass 5…")
  expect tab.attribute(css(".change > :first-child rect"), "mask") == "url(#surface-3)"
  expect tab.attribute(css(".change > :last-child rect"), "mask") == "url(#surface-4)"
  expect tab.count(css("#verdict.danger")) == 1
}

test "the check closes if another tab removes the pass that the block was to be cut for" {
  (tab, other) = (open_tab("/"), open_tab("/"))
  tab.click("Carve for pass 5…")
  other.click("Edit plan")
  other.click("Remove pass 5")
  other.click("Save the plan")
  expect not tab.is_visible("Before you carve") and tab.is_enabled("Sort the edition")
}
