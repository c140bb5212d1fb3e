// A number that's promised to a collector isn't given to a second sheet, or planned away.
import test_tabs { BrowserTab, css, open_tab }
import ../driver {
  edit_plan, keep, keep_for_number, number_edition, open_check, print_last_pass,
  restore_with_promises, set_aside, set_edition_size, sheets,
}
import ../windows { unheard_by }

with test_tabs

const seven_is_taken = "Number 7 is promised to sheet 9, which has to be released first."

fn kept(tab: BrowserTab, number: Int) -> Text { tab.texts(css("#sheet-{number} .kept")).join("") }

fn release(tab: BrowserTab, number: Int) {
  for label in ["Open sheet {number}", "Release"] { tab.click(label) }
}

type Holder = in_sight | set_aside | unheard_of

test "a number that another sheet is kept for is refused, and that sheet is named" {
  set_time_limit(2m)
  tab = open_tab("/")
  keep_for_number(tab, 10, "2")
  match Holder.all[each(0..Holder.all.size)] {
    :in_sight => keep_for_number(tab, 9, "7")
    :set_aside => {
      keep_for_number(tab, 9, "7")
      set_aside(tab, 9)
    }
    :unheard_of => unheard_by(tab, other => keep_for_number(other, 9, "7"))
  }

  keep_for_number(tab, 10, "7")
  expect [9, 10].map(number => kept(tab, number)) == ["Kept: no. 7", "Kept: no. 2"]
  expect tab.is_visible(seven_is_taken) and tab.value("Keep for number") == "2"
}

test "a number that's refused as the page is reloaded is told of afterward" {
  tab = open_tab("/")
  keep_for_number(tab, 9, "7")
  tab.click("Open sheet 10")
  tab.type("Keep for number", "7")
  tab.reload()
  expect kept(tab, 10) == "" and tab.is_visible(seven_is_taken)
}

test "a sheet can be given its own number again, and another can have it after a release" {
  set_time_limit(2m)
  tab = open_tab("/")
  keep_for_number(tab, 9, "7")
  keep_for_number(tab, 9, "07")
  expect tab.count(css(".toast")) == 0
  release(tab, 9)
  keep_for_number(tab, 10, "7")
  print_last_pass(tab)
  number_edition(tab)
  expect tab.texts(css("#edition small")) == sheets([15, 5, 6, 1, 2, 12, 10, 13, 4, 8])
}

test "a smaller edition is refused while it would leave out a promised number" {
  set_time_limit(2m)
  tab = open_tab("/")
  keep_for_number(tab, 14, "10")
  keep_for_number(tab, 9, "8")
  edit_plan(tab, [("Edition size", "8"), ("Paper", "Kozo")])
  expect tab.texts(css("dialog .alert"))
    == ["An edition of 8 would leave out number 10, promised to sheet 14. Release it first."]
  expect tab.value("Edition size") == "8" and tab.value("Paper") == "Kozo"

  tab.type("Edition size", "7")
  tab.click("Save the plan")
  expect tab.texts(css("dialog .alert")) == [
    "An edition of 7 would leave out number 8, promised to sheet 9; number 10, promised to sheet 14. "
      + "Release them first.",
  ]

  tab.click("Cancel")
  expect tab.has_text(css(".supply"), "for an edition of 10 ")
  release(tab, 14)
  set_edition_size(tab, 8)
  expect tab.has_text(css(".supply"), "for an edition of 8 ")
}

test "a smaller edition is refused for a promise that this tab hasn't heard of" {
  tab = open_tab("/")
  unheard_by(tab, other => keep_for_number(other, 14, "10"))
  set_edition_size(tab, 8)
  expect tab.has_text(css("dialog"), "number 10, promised to sheet 14")
}

test "on a phone, that refusal is brought into sight" {
  tab = open_tab("/")
  keep_for_number(tab, 14, "10")
  tab.resize(390, 800)
  tab.click("Edit plan")
  tab.type("Edition size", "8")
  tab.press("enter")
  box = tab.bounding_box(css("#problem"))
  expect box.y >= 0.0 and box.y + box.height <= 800.0
}

test "the carving check says what each sheet that it would leave behind is kept for" {
  set_time_limit(2m)
  tab = open_tab("/")
  keep_for_number(tab, 14, "10")
  keep_for_number(tab, 9, "8")
  keep_for_number(tab, 1, "1")
  tab.click("Carve for pass 5…")
  expect tab.count(css("#left-behind li")) == 6
  expect tab.texts(css("#kept-behind"))
    == ["Sheet 9 is kept for no. 8. Sheet 14 is kept for no. 10."]
}

test "it says so of a spoiled or set-aside sheet too, and that needs no tick" {
  set_time_limit(2m)
  tab = open_tab("/")
  edit_plan(tab, [("Artist's proofs", "1")])
  keep(tab, 11, "an A/P")
  keep_for_number(tab, 9, "8")
  set_aside(tab, 9)
  for label in ["Print the 5 waiting", "Carve for pass 5…"] { tab.click(label) }
  expect tab.texts(css("#kept-behind"))
    == ["Sheet 9 is kept for no. 8. Sheet 11 is kept for an A/P."]
  expect tab.is_enabled("Carve the block")
}

test "a backup that has a double promise and one outside its plan opens, changes and is numbered" {
  set_time_limit(2m)
  tab = open_tab("/")
  restore_with_promises(tab, [(9, 7), (10, 7), (14, 12)])
  edit_plan(tab, [("Paper", "Kozo")])
  tab.reload()

  print_last_pass(tab)
  open_check(tab)
  expect tab.texts(css(".kept-in-vain")) == [
    "Kept for number 7, but won't be marked as that: sheet 9.",
    "Kept for number 12, but won't be marked as that: sheet 14.",
  ]

  tab.click("Number them")
  expect tab.texts(css("#edition small")) == sheets([15, 5, 6, 1, 2, 12, 10, 13, 4, 8])
    and tab.is_visible("Kozo")
}
