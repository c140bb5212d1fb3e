import test_tabs { BrowserTab, css, open_tab }
import ../driver { drag, edit_plan, flaw_on, hanging, sheets }

with test_tabs

fn line_titles(tab: BrowserTab) -> Text { tab.texts(css(".line h3")).join(", ") }

test "a new print goes from blank paper to a numbered edition" {
  tab = open_tab("/")
  tab.click("New print")
  tab.type("Title", "Two Blues")
  tab.type("Edition size", "2")
  tab.type("Sheets", "3")
  for _ in 0..3 { tab.click("Remove pass 1") }
  expect tab.is_disabled("Remove pass 1")
  tab.type("Hours that pass 1 takes to dry", "0")
  tab.click("Start the run")

  expect line_titles(tab) == "Blank paper, 1. Deep teal, 2. Blue black, Set aside"
  expect hanging(tab, 0) == "1 2 3" and tab.is_disabled("Carve for pass 2…")
  tab.click("Print the 3 waiting")
  tab.click("Carve for pass 2…")
  tab.click("Carve the block")
  for number in [3, 1] { drag(tab, number, 2) }
  for label in ["Edition", "Number the edition…", "I accept the loss", "Number them"] {
    tab.click(label)
  }

  expect tab.texts(css("#edition small")) == sheets([1, 3])
  expect tab.texts(css("#pile-state_proof small")) == sheets([2])
}

test "a form that's half filled says what's missing, and saves nothing" {
  tab = open_tab("/")
  tab.click("New print")
  tab.click("Start the run")
  expect tab.is_visible("Give the print a title.")
  tab.type("Title", "Moth")
  tab.type("Sheets", "9")
  tab.click("Start the run")
  expect tab.is_visible("An edition of 10 needs at least that many sheets.")
  tab.click("Add a pass")
  tab.click("Start the run")
  expect tab.is_visible("Name the ink of pass 6.")
  tab.click("Cancel")
  expect tab.texts(css("h1")) == ["Heron at Dusk"]
}

test "a new print starts with no proofs, and needs sheets for those that are planned" {
  tab = open_tab("/")
  tab.click("New print")
  expect ["Artist's proofs", "Printer's proofs"].map(field => tab.value(field)) == ["0", "0"]
  tab.type("Title", "Moth")
  tab.click("B.A.T.")
  tab.type("Artist's proofs", "2")
  tab.type("Sheets", "12")
  tab.click("Start the run")
  expect tab.is_visible("An edition of 10 and 3 proofs need at least 13 sheets.")
  tab.type("Sheets", "13")
  tab.click("Start the run")
  expect tab.texts(css(".supply"))
    == ["13 good sheets for an edition of 10 and 3 proofs (none to spare)."]
}

test "a plan takes 50 proofs of a kind, and refuses 51 with the range" {
  field = each("Artist's proofs", "Printer's proofs")
  tab = open_tab("/")
  edit_plan(tab, [(field, "51")])
  expect tab.is_visible("Edit the plan") and tab.stored(:unsent, "shelf") is none

  // A test can't read the browser's bubble, which is given the field's title.
  expect tab.attribute(field, "title") == "This takes a whole number from 0 to 50."
  tab.type(field, "50")
  tab.click("Save the plan")
  expect tab.has_text(css(".supply"), "an edition of 10 and 50 proofs (48 short).")
}

test "a print can have 12 passes and 200 sheets, and no more" {
  set_time_limit(2m)
  tab = open_tab("/")
  tab.click("New print")
  tab.type("Title", "Moth")
  tab.type("Sheets", "200")
  for pass in 6..=12 {
    tab.click("Add a pass")
    tab.type("Ink of pass {pass}", "Ink {pass}")
  }

  expect tab.is_disabled("Add a pass")
  tab.click("Start the run")
  tab.click("Add a sheet")
  expect tab.is_visible("A run can have up to 200 sheets.")
  expect tab.texts(css(".counts")) == ["0 printed, 200 waiting, 0 out of the edition"]
}

test "only the passes that haven't been printed can be edited and reordered" {
  tab = open_tab("/")
  tab.click("Edit plan")
  expect tab.count(css(".fixed")) == 4
  tab.click("Add a pass")
  tab.type("Ink of pass 6", "Plum")
  tab.press_in("Move Plum", "space")
  tab.press("up")
  tab.press("space")
  tab.click("Save the plan")
  expect line_titles(tab).ends_with("4. Deep teal, 5. Plum, 6. Blue black, Set aside")
}

test "a new tolerance judges every sheet again" {
  tab = open_tab("/")
  edit_plan(tab, [("Tolerance, mm", "1.5")])
  expect flaw_on(tab, 3) == "" and tab.has_text(css(".supply"), "13 good sheets")
}

test "the preview shows the print after each pass, in the colors that are chosen" {
  tab = open_tab("/")
  tab.click("New print")
  tab.type("Color of pass 2", "#102030")

  // The picture's first shape is its sky, which only the first two passes print.
  sky = [1, 2, 5].map(
    state => tab.attribute(css(".states > :nth-child({state}) path:first-child"), "fill") else ""
  )
  expect sky == ["#f6d57aff", "#102030ff", "#102030ff"]
}

test "Escape doesn't throw away a plan that has been typed" {
  tab = open_tab("/")
  tab.click("New print")
  tab.type("Title", "Moth")
  tab.press("escape")
  tab.click("Keep editing")

  // Each second Escape only closes the question.
  for _ in 0..4 { tab.press("escape") }
  expect tab.value("Title") == "Moth"
  tab.press("escape")
  tab.click("Discard")
  expect tab.count(css("dialog")) == 0 and tab.texts(css("h1")) == ["Heron at Dusk"]
}

test "the form asks before Escape or a reload just if something in it has been changed" {
  set_time_limit(3m)
  tab = open_tab("/")
  tab.click("New print")
  change = each(0..5)
  match change {
    0 => {}
    1 => tab.type("Tolerance, mm", "0.2")
    2 => tab.type("Sheets", "20")
    3 => tab.click("Remove pass 1")
    else => tab.click("Lighthouse")
  }

  if each(true, false) {
    tab.reload()
    expect tab.browser_messages().has("Leave site?") == (change > 0)
  } else {
    tab.press("escape")
    expect tab.is_visible("Keep editing") == (change > 0)
    expect (tab.count(css("dialog")) == 0) == (change == 0)
  }
}
