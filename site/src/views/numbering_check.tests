import test_tabs { css, open_tab }
import ../driver {
  drag, edit_plan, edition_of, flaw_on, go_to_last_pass, marks, number_edition, open_check,
  open_early_check, print_last_pass, print_one, set_aside, set_edition_size, sheets, smudge,
}
import ../windows { unheard_by }

with test_tabs

test "backing out of the numbering leaves the run open" {
  tab = open_tab("/")
  print_last_pass(tab)
  tab.click("Sort the edition")
  tab.click("Number the edition…")
  if each(true, false) { tab.click("Not yet") } else { tab.press("escape") }
  expect not tab.is_visible("Before you number") and tab.is_visible("Draft, not yet numbered")
}

test "an edition that falls short says so, and is numbered out of its real size" {
  tab = open_tab("/")
  go_to_last_pass(tab)
  tab.click("Mark 14 dry")
  for number in [2, 9] { drag(tab, number, 5) }
  tab.click("Sort the edition")
  tab.click("Number the edition…")
  expect tab.is_visible("10 good sheets would be left behind")
  expect tab.texts(css("#verdict"))
    == ["2 good sheets for an edition of 10 (8 short). The edition will be numbered 1/2 to 2/2."]
  tab.click("I accept the loss")
  tab.click("Number them")
  expect tab.texts(css(".pencil")) == ["1/2", "2/2"]
  expect tab.is_visible("2, numbered 1/2 to 2/2 (10 were planned)")
  tab.click("Board")
  expect flaw_on(tab, 1) == "Missed a pass" and flaw_on(tab, 2) == ""
}

test "good sheets are left behind at numbering only once that's ticked" {
  tab = open_tab("/")
  for number in [9, 11] { set_aside(tab, number) }
  for label in ["Print the 5 waiting", "Carve for pass 5…", "Carve the block"] { tab.click(label) }
  print_one(tab, 1)
  open_check(tab)
  expect not tab.is_visible("End at pass 4…")
  expect tab.texts(css("#left-behind li")) == sheets([2, 4, 5, 6, 8, 10, 12, 13, 14, 15])
  expect tab.is_disabled("Number them")

  tab.click("I accept the loss")
  tab.click("Not yet")
  tab.click("Number the edition…")
  expect tab.is_disabled("Number them")
  tab.click("I accept the loss")
  tab.click("Number them")
  expect tab.is_visible("Record of an edition")
  expect tab.texts(css("#edition .pencil, #edition small")) == ["1/1", "Sheet 1"]
}

test "the numbering check also lists a clean sheet that's set aside, and doesn't count it" {
  tab = open_tab("/")
  go_to_last_pass(tab)
  set_aside(tab, 9)
  tab.click("Print the 11 waiting")
  tab.click("It's dry, so print")
  open_check(tab)
  expect tab.is_visible("Set aside, and lost for good unless put back: sheet 9.")
  expect tab.has_text(css("#stragglers"), "sheets 3, 7, 11 and 16.")
  expect tab.has_text(css("#verdict"), "11 good sheets") and tab.is_enabled("Number them")
}

test "a finished sheet that's set aside is listed as lost, whether or not the run ends early" {
  set_time_limit(2m)
  is_early = each(false, true)
  tab = open_tab("/")
  edit_plan(tab, [("Artist's proofs", "1")])
  if is_early { go_to_last_pass(tab) } else { print_last_pass(tab) }
  set_aside(tab, 15)
  if is_early { open_early_check(tab) } else { open_check(tab) }
  expect tab.is_visible("Set aside, and lost for good unless put back: sheet 15.")
  expect not tab.is_visible("I accept the loss")
  tab.click("Number them")
  expect tab.is_visible("Record of an edition")
  expect marks(tab) == edition_of([10, 5, 6, 1, 2, 12, 13, 4, 8, 14]) + ["A/P 1/1: 9"]
}

test "a check that's open when another tab changes the draft gives the new one" {
  (tab, other) = (open_tab("/"), open_tab("/"))
  print_last_pass(tab)
  open_check(tab)
  expect tab.count(css("#redrafted")) == 0
  smudge(other, 15)
  expect tab.has_text(css("#redrafted"), "it now has sheets 10, 5, 6, 1, 2, 12, 13, 4, 8 and 14.")
}

test "a loss that another tab changes, down to an empty edition, has to be ticked again" {
  (tab, other) = (open_tab("/"), open_tab("/"))
  go_to_last_pass(tab)
  print_one(tab, 1)
  open_check(tab)
  tab.click("I accept the loss")
  smudge(other, 1)
  expect tab.has_text(css("#verdict"), "Nothing will be numbered.")
  expect tab.is_disabled("Number them") and not tab.is_checked("I accept the loss")
  tab.click("I accept the loss")
  tab.click("Number them")
  expect tab.is_visible("Record of an edition") and tab.is_visible("None (10 were planned)")
}

test "a sheet that another tab sets aside changes the draft, the list and the loss that was ticked" {
  set_time_limit(2m)
  (tab, other) = (open_tab("/"), open_tab("/"))
  edit_plan(tab, [("Edition size", "12"), ("Artist's proofs", "1")])
  print_last_pass(tab, accepts_loss: true)
  open_check(tab)
  tab.click("I accept the loss")
  expect tab.is_enabled("Number them")

  set_aside(other, 15)
  expect tab.has_text(
    css("#redrafted"),
    "it now has sheets 10, 5, 6, 1, 2, 12, 13, 4, 8, 14 and 9, and no proofs.",
  )
  expect tab.is_visible("Set aside, and lost for good unless put back: sheet 15.")
  expect tab.has_text(css("#verdict"), "(2 short)") and tab.is_disabled("Number them")
}

test "a tab that hasn't heard of a smudge numbers nothing, and shows the new draft" {
  tab = open_tab("/")
  print_last_pass(tab)
  open_check(tab)
  expect not tab.is_visible("I accept the loss")
  unheard_by(tab, other => smudge(other, 15))
  before = tab.stored(:unsent, "shelf")
  tab.click("Number them")
  expect tab.is_visible("Draft, not yet numbered") and tab.stored(:unsent, "shelf") == before
  expect tab.is_visible("The draft has changed, so nothing was numbered. Check it again.")

  redrafted = sheets([10, 5, 6, 1, 2, 12, 13, 4, 8, 14])
  expect tab.count(css("dialog")) == 0 and tab.texts(css("#edition small")) == redrafted
  number_edition(tab)
  expect tab.is_visible("Record of an edition") and tab.texts(css("#edition small")) == redrafted
}

test "a shortage that this tab hasn't heard of stops the numbering, though the sheets are the same" {
  tab = open_tab("/")
  print_last_pass(tab)
  set_edition_size(tab, 12)
  open_check(tab)
  unheard_by(tab, other => set_edition_size(other, 13))
  tab.click("Number them")
  expect tab.is_visible("What numbering would cost has changed, so check it again.")
  tab.click("Number the edition…")
  expect tab.has_text(css("#verdict"), "(1 short)") and tab.is_disabled("Number them")
}

test "another tab's new paper and makers don't stop numbering, and go on the record and certificates" {
  set_time_limit(2m)
  tab = open_tab("/")
  print_last_pass(tab)
  open_check(tab)
  entries = [("Paper", "Kozo"), ("Sheet size", "A3"), ("Printer", "Bo"), ("Publisher", "Tern")]
  unheard_by(tab, other => edit_plan(other, entries))
  tab.click("Number them")
  expect tab.is_visible("Record of an edition")
  expect tab.texts(css("dd"))[4..8] == ["Kozo", "A3", "Bo", "Tern"]
  tab.click("Certificates")
  expect tab.texts(css("dd"))[1..5] == ["Kozo", "A3", "Bo", "Tern"]
}
