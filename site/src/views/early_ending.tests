// Ending a run just after a carving, as if no more passes had been planned.
import test_tabs { css, open_tab }
import ../driver {
  back_up, contents, delete_print, drag, flaw_on, go_to_last_pass, open_early_check, print_one,
  restore, sheets, start_print,
}
import ../windows { unheard_by }

with test_tabs

test "a print is offered an ending after its second carving, and not its first" {
  tab = open_tab("/")
  start_print(tab, "Moth")
  for label in ["Print the 16 waiting", "Carve for pass 2…", "Carve the block", "Edition"] {
    tab.click(label)
  }

  expect tab.is_visible("Nothing to number yet") and tab.count(css(".not-yet button")) == 0
  for label in ["Board", "Print the 16 waiting", "It's dry, so print", "Carve for pass 3…"] {
    tab.click(label)
  }

  for label in ["Carve the block", "Edition"] { tab.click(label) }
  expect tab.texts(css(".not-yet button")) == ["End at pass 2…"]
}

test "a run that ends at pass 4 is numbered as if only four had been planned" {
  set_time_limit(2m)
  (tab, other) = (open_tab("/"), open_tab("/", browser: "phone"))
  go_to_last_pass(tab)
  open_early_check(tab)
  drafted = contents(tab)
  expect not tab.is_visible("I accept the loss")
  tab.click("Number them")
  expect tab.is_visible("Record of an edition") and contents(tab) == drafted

  expect tab.texts(css("#edition .pencil")) == List.filled_by(10, at => "{at + 1}/10")
  expect tab.texts(css("#edition small")) == sheets([15, 10, 5, 6, 1, 2, 12, 13, 4, 8])
  expect tab.texts(css("#pile-artists_proof small")) == sheets([9, 14])
  expect tab.texts(css(".inks li")) == ["Straw", "Apricot", "Verdigris", "Deep teal"]
  expect tab.texts(css("tbody tr:nth-of-type(n + 13) td:last-child")) == [
    "Pass 3 is in Heather, not the planned Verdigris. A trial, for a warmer evening.",
    "Pass 2 is smudged. It missed pass 4.",
    "It missed passes 3 and 4. Slipped behind the rack, and was found after the carving.",
    "Pass 4 is out of alignment.",
  ]

  tab.reload()
  delete_print(other)
  restore(other, back_up(tab))
  for it in [tab, other] {
    expect it.is_visible("Record of an edition") and contents(it) == drafted
  }

  tab.click("Board")
  expect tab.texts(css(".line header small")).last() == "Finished" and flaw_on(tab, 1) == ""
}

test "an early ending changes nothing until it's numbered, and its loss has to be ticked" {
  set_time_limit(2m)
  tab = open_tab("/")
  for label in ["Carve for pass 5…", "I accept the loss", "Carve the block"] { tab.click(label) }
  before = tab.stored(:unsent, "shelf")
  open_early_check(tab)
  tab.click("Not yet")
  tab.click("Don't end it")
  expect tab.is_visible("End at pass 4…") and tab.stored(:unsent, "shelf") == before
  tab.click("Board")
  drag(tab, 9, 4)
  expect tab.is_visible("Pass 4 has been carved away, so no sheet can gain or lose it.")
  expect tab.has_text(css(".press"), "Pass 5 of 5") and tab.is_enabled("Print the 6 waiting")

  open_early_check(tab)
  expect tab.has_text(css("#verdict"), "(4 short)") and tab.is_disabled("Number them")
  tab.click("I accept the loss")
  tab.click("Number them")
  expect tab.texts(css("#edition .pencil")) == List.filled_by(6, at => "{at + 1}/6")
  expect tab.texts(css("#edition small")) == sheets([5, 6, 1, 2, 4, 8])
  expect tab.texts(css("#pile-state_proof small")) == sheets([9, 10, 11, 12, 13, 14, 15, 16])
}

test "a run isn't ended early once another tab has printed the next pass, heard of or not" {
  set_time_limit(2m)
  tab = open_tab("/")
  go_to_last_pass(tab)
  open_early_check(tab)
  if each(true, false) {
    print_one(open_tab("/"), 1)
  } else {
    unheard_by(tab, other => print_one(other, 1))
    tab.click("Number them")
  }

  expect tab.count(css("dialog")) == 0 and tab.is_visible("Draft, not yet numbered")
  expect tab.texts(css("#edition small")) == sheets([1]) and tab.count(css(".inks li")) == 5
}
