import test_tabs { BrowserTab, css, open_tab }
import ../driver {
  back_up, contents, delete_print, drag, edit_plan, edition_of, flaw_on, go_to_last_pass, hanging,
  marks, number_edition, open_check, open_early_check, open_print, open_run, print_last_pass,
  restore, row, set_aside, set_edition_size, sheets, smudge, start_print,
}
import ../plan { Plan, max_passes }
import ../samples { alike_passes, monday, printed_run }
import ../windows { unheard_by }

with test_tabs

test "there's nothing to number before a sheet has the last pass" {
  tab = open_tab("/")
  go_to_last_pass(tab)
  expect tab.is_disabled("Sort the edition")
  tab.click("Edition")
  expect tab.is_visible("Nothing to number yet")
}

test "the record numbers the best aligned sheets, and sorts the rest" {
  tab = open_tab("/")
  print_last_pass(tab)
  tab.click("Sort the edition")
  expect tab.is_visible("Draft, not yet numbered")
  number_edition(tab)
  tab.reload()

  expect tab.texts(css("#edition .pencil")) == List.filled_by(10, at => "{at + 1}/10")
  expect tab.texts(css("#edition small")) == sheets([15, 10, 5, 6, 1, 2, 12, 13, 4, 8])
  expect tab.texts(css("#pile-artists_proof small")) == sheets([9, 14])
  expect tab.texts(css("#pile-variant small")) == sheets([7])
  expect tab.texts(css("#pile-state_proof small")) == sheets([3, 11, 16])
  expect tab.texts(css("dd"))[..4] == [
    "10, numbered 1/10 to 10/10",
    "6 of 16",
    "Every pass within 0.50 mm of the marks",
    "March 1, 2027",
  ]
}

test "the record shows the paper and the makers, leaving out blanks" {
  tab = open_tab("/")
  edit_plan(tab, [("Paper", " Kozo "), ("Sheet size", "38 × 28 cm"), ("Printer", "  ")])
  edit_plan(tab, [("Publisher", "Tern Editions")])
  print_last_pass(tab)
  number_edition(tab)
  expect tab.texts(css("dt"))[4..] == ["Paper", "Sheet size", "Publisher", "Inks, in order"]
  expect tab.texts(css("dd"))[4..7] == ["Kozo", "38 × 28 cm", "Tern Editions"]
}

test "backing out of the numbering leaves the run open" {
  tab = open_tab("/")
  print_last_pass(tab)
  tab.click("Sort the edition")
  tab.click("Number the edition…")
  if each(true, false) { tab.click("Not yet") } else { tab.press("escape") }
  expect not tab.is_visible("Before you number") and tab.is_visible("Draft, not yet numbered")
}

test "a tab that hasn't heard of a smudge numbers nothing, and shows the new draft" {
  tab = open_tab("/")
  print_last_pass(tab)
  open_check(tab)
  expect not tab.is_visible("I accept the loss")
  unheard_by(tab, other => smudge(other, 15))
  before = tab.stored(:unsent, "shelf")
  tab.click("Number them")
  expect tab.is_visible("Draft, not yet numbered") and tab.stored(:unsent, "shelf") == before
  expect tab.is_visible("The draft has changed, so nothing was numbered. Check it again.")

  redrafted = sheets([10, 5, 6, 1, 2, 12, 13, 4, 8, 14])
  expect tab.count(css("dialog")) == 0 and tab.texts(css("#edition small")) == redrafted
  number_edition(tab)
  expect tab.is_visible("Record of an edition") and tab.texts(css("#edition small")) == redrafted
}

test "a check that's open when another tab changes the draft gives the new one" {
  (tab, other) = (open_tab("/"), open_tab("/"))
  print_last_pass(tab)
  open_check(tab)
  expect tab.count(css("#redrafted")) == 0
  smudge(other, 15)
  expect tab.has_text(css("#redrafted"), "it now has sheets 10, 5, 6, 1, 2, 12, 13, 4, 8 and 14.")
}

test "the numbering check also lists a clean sheet that's set aside, and doesn't count it" {
  tab = open_tab("/")
  go_to_last_pass(tab)
  set_aside(tab, 9)
  tab.click("Print the 11 waiting")
  tab.click("It's dry, so print")
  open_check(tab)
  expect tab.is_visible("Set aside, and lost for good unless put back: sheet 9.")
  expect tab.has_text(css("#stragglers"), "sheets 3, 7, 11 and 16.")
  expect tab.has_text(css("#verdict"), "11 good sheets") and tab.is_enabled("Number them")
}

test "the table and the spreadsheet have a row for every sheet" {
  tab = open_tab("/")
  print_last_pass(tab)
  number_edition(tab)
  expect tab.count(css("tbody tr")) == 16
  notes = "Pass 4 is out of alignment. It missed pass 5."
  expect row(tab, 14)
    == ["State proof", "3", "Straw, Apricot, Verdigris, Deep teal", "1.50", "78.0", notes]

  tab.click("Download CSV")
  lines = tab.downloads()[0].text().lines()
  expect lines.size == 17
  expect lines[1].starts_with("1 of 10,")
  expect lines[14] == `State proof,3,"Straw, Apricot, Verdigris, Deep teal",1.50,78.0,` + notes
}

test "an edition that falls short says so, and is numbered out of its real size" {
  tab = open_tab("/")
  go_to_last_pass(tab)
  tab.click("Mark 14 dry")
  for number in [2, 9] { drag(tab, number, 5) }
  tab.click("Sort the edition")
  tab.click("Number the edition…")
  expect tab.is_visible("10 good sheets would be left behind")
  expect tab.texts(css("#verdict"))
    == ["2 good sheets for an edition of 10 (8 short). The edition will be numbered 1/2 to 2/2."]
  tab.click("I accept the loss")
  tab.click("Number them")
  expect tab.texts(css(".pencil")) == ["1/2", "2/2"]
  expect tab.is_visible("2, numbered 1/2 to 2/2 (10 were planned)")
  tab.click("Board")
  expect flaw_on(tab, 1) == "Missed a pass" and flaw_on(tab, 2) == ""
}

fn print_one(tab: BrowserTab, number: Int) {
  tab.click("Open sheet {number}")
  tab.click("Print pass 5")
  tab.click("It's dry, so print")
}

test "good sheets are left behind at numbering only once that's ticked" {
  tab = open_tab("/")
  for number in [9, 11] { set_aside(tab, number) }
  for label in ["Print the 5 waiting", "Carve for pass 5…", "Carve the block"] { tab.click(label) }
  print_one(tab, 1)
  open_check(tab)
  expect not tab.is_visible("End at pass 4…")
  expect tab.texts(css("#left-behind li")) == sheets([2, 4, 5, 6, 8, 10, 12, 13, 14, 15])
  expect tab.is_disabled("Number them")

  tab.click("I accept the loss")
  tab.click("Not yet")
  tab.click("Number the edition…")
  expect tab.is_disabled("Number them")
  tab.click("I accept the loss")
  tab.click("Number them")
  expect tab.is_visible("Record of an edition")
  expect tab.texts(css("#edition .pencil, #edition small")) == ["1/1", "Sheet 1"]
}

test "a loss that another tab changes, down to an empty edition, has to be ticked again" {
  (tab, other) = (open_tab("/"), open_tab("/"))
  go_to_last_pass(tab)
  print_one(tab, 1)
  open_check(tab)
  tab.click("I accept the loss")
  smudge(other, 1)
  expect tab.has_text(css("#verdict"), "Nothing will be numbered.")
  expect tab.is_disabled("Number them") and not tab.is_checked("I accept the loss")
  tab.click("I accept the loss")
  tab.click("Number them")
  expect tab.is_visible("Record of an edition") and tab.is_visible("None (10 were planned)")
}

test "a shortage that this tab hasn't heard of stops the numbering, though the sheets are the same" {
  tab = open_tab("/")
  print_last_pass(tab)
  set_edition_size(tab, 12)
  open_check(tab)
  unheard_by(tab, other => set_edition_size(other, 13))
  tab.click("Number them")
  expect tab.is_visible("What numbering would cost has changed, so check it again.")
  tab.click("Number the edition…")
  expect tab.has_text(css("#verdict"), "(1 short)") and tab.is_disabled("Number them")
}

test "a run that ends at pass 4 is numbered as if only four had been planned" {
  set_time_limit(2m)
  (tab, other) = (open_tab("/"), open_tab("/", browser: "phone"))
  go_to_last_pass(tab)
  open_early_check(tab)
  drafted = contents(tab)
  expect not tab.is_visible("I accept the loss")
  tab.click("Number them")
  expect tab.is_visible("Record of an edition") and contents(tab) == drafted

  expect tab.texts(css("#edition .pencil")) == List.filled_by(10, at => "{at + 1}/10")
  expect tab.texts(css("#edition small")) == sheets([15, 10, 5, 6, 1, 2, 12, 13, 4, 8])
  expect tab.texts(css("#pile-artists_proof small")) == sheets([9, 14])
  expect tab.texts(css(".inks li")) == ["Straw", "Apricot", "Verdigris", "Deep teal"]
  expect tab.texts(css("tbody tr:nth-of-type(n + 13) td:last-child")) == [
    "Pass 3 is in Heather, not the planned Verdigris. A trial, for a warmer evening.",
    "Pass 2 is smudged. It missed pass 4.",
    "It missed passes 3 and 4. Slipped behind the rack, and was found after the carving.",
    "Pass 4 is out of alignment.",
  ]

  tab.reload()
  delete_print(other)
  restore(other, back_up(tab))
  for it in [tab, other] {
    expect it.is_visible("Record of an edition") and contents(it) == drafted
  }

  tab.click("Board")
  expect tab.texts(css(".line header small")).last() == "Finished" and flaw_on(tab, 1) == ""
}

test "an early ending changes nothing until it's numbered, and its loss has to be ticked" {
  set_time_limit(2m)
  tab = open_tab("/")
  for label in ["Carve for pass 5…", "I accept the loss", "Carve the block"] { tab.click(label) }
  before = tab.stored(:unsent, "shelf")
  open_early_check(tab)
  tab.click("Not yet")
  tab.click("Don't end it")
  expect tab.is_visible("End at pass 4…") and tab.stored(:unsent, "shelf") == before
  tab.click("Board")
  drag(tab, 9, 4)
  expect tab.is_visible("Pass 4 has been carved away, so no sheet can gain or lose it.")
  expect tab.has_text(css(".press"), "Pass 5 of 5") and tab.is_enabled("Print the 6 waiting")

  open_early_check(tab)
  expect tab.has_text(css("#verdict"), "(4 short)") and tab.is_disabled("Number them")
  tab.click("I accept the loss")
  tab.click("Number them")
  expect tab.texts(css("#edition .pencil")) == List.filled_by(6, at => "{at + 1}/6")
  expect tab.texts(css("#edition small")) == sheets([5, 6, 1, 2, 4, 8])
  expect tab.texts(css("#pile-state_proof small")) == sheets([9, 10, 11, 12, 13, 14, 15, 16])
}

test "a print is offered an ending after its second carving, and not its first" {
  tab = open_tab("/")
  start_print(tab, "Moth")
  for label in ["Print the 16 waiting", "Carve for pass 2…", "Carve the block", "Edition"] {
    tab.click(label)
  }

  expect tab.is_visible("Nothing to number yet") and tab.count(css(".not-yet button")) == 0
  for label in ["Board", "Print the 16 waiting", "It's dry, so print", "Carve for pass 3…"] {
    tab.click(label)
  }

  for label in ["Carve the block", "Edition"] { tab.click(label) }
  expect tab.texts(css(".not-yet button")) == ["End at pass 2…"]
}

test "a run isn't ended early once another tab has printed the next pass, heard of or not" {
  set_time_limit(2m)
  tab = open_tab("/")
  go_to_last_pass(tab)
  open_early_check(tab)
  if each(true, false) {
    print_one(open_tab("/"), 1)
  } else {
    unheard_by(tab, other => print_one(other, 1))
    tab.click("Number them")
  }

  expect tab.count(css("dialog")) == 0 and tab.is_visible("Draft, not yet numbered")
  expect tab.texts(css("#edition small")) == sheets([1]) and tab.count(css(".inks li")) == 5
}

test "nothing on the board changes once the edition is numbered" {
  tab = open_tab("/")
  print_last_pass(tab)
  number_edition(tab)
  tab.click("Board")
  drag(tab, 7, 6)
  expect tab.is_visible("The edition has been numbered, so nothing can change.")
  expect hanging(tab, 6) == "" and tab.is_disabled("Right, mm")
  expect tab.texts(css("aside .badge")) == ["Variant"]
}

test "a printout has the record, without the buttons" {
  tab = open_tab("/")
  print_last_pass(tab)
  number_edition(tab)
  expect tab.is_visible("Print the record")
  tab.set_printing(true)
  expect tab.is_visible("Record of an edition") and tab.is_visible("10/10")
  expect not tab.is_visible("Print the record") and not tab.is_visible("Board")
}

test "a long record has all its rows, and fits a phone" {
  tab = open_tab("/")
  tab.click("New print")
  tab.type("Title", "Moth")
  tab.type("Sheets", "60")
  for _ in 0..3 { tab.click("Remove pass 1") }
  tab.click("Start the run")
  tab.click("Print the 60 waiting")
  tab.click("Carve for pass 2…")
  tab.click("Carve the block")
  tab.click("Print the 60 waiting")
  tab.click("It's dry, so print")
  number_edition(tab)
  expect tab.count(css("tbody tr")) == 60
  tab.resize(390, 800)
  expect not tab.overflows_horizontally(css("html"))
}

test "the record shows the planned inks in order, and each sheet's own" {
  tab = open_tab("/")
  open_print(tab, "Harbor Light (numbered)")
  expect tab.texts(css(".inks li")) == ["Lamplight", "Sea glass", "Cerulean", "Indigo"]
  expect row(tab, 11)[..2] == ["Variant", "5"]
  expect row(tab, 11)[5] == "Pass 3 is in Ember, not the planned Cerulean."
  ember = tab.attribute(css("tbody tr:nth-of-type(11) .swatch:nth-child(3)"), "style") else ""
  expect ember.replace(",", "").contains("212 96 63")
}

// An A4 page is this many pixels wide, inside its margins.
fn fits_on_paper(tab: BrowserTab) -> Bool {
  tab.resize(718, 1000)
  tab.set_printing(true)
  not tab.overflows_horizontally(css("html"))
}

test "a link in a remark doesn't push the printed record off the paper" {
  tab = open_tab("/")
  tab.type("Remark", "See https://example.com/scans/heron_at_dusk/sheet_01_in_raking_light.tiff")
  print_last_pass(tab)
  number_edition(tab)
  expect fits_on_paper(tab)
}

test "the printed record fits the paper with the most passes, and every text at its longest" {
  (title, passes) = ("W".repeat(80), alike_passes(max_passes, "W".repeat(40)))
  var run = printed_run(Plan { title, artist: title, edition_size: 1, tolerance: 10, passes }, 2)
  run.set_remark(1, "W".repeat(300))
  run.number_edition(monday)
  tab = open_run(run)
  expect tab.is_visible("Record of an edition") and fits_on_paper(tab)

  // The notes still have room for a few words on each line.
  expect tab.bounding_box(css("tbody tr:first-child td:last-child")).width >= 150.0
}

test "a finished sheet that's set aside is listed as lost, whether or not the run ends early" {
  set_time_limit(2m)
  is_early = each(false, true)
  tab = open_tab("/")
  edit_plan(tab, [("Artist's proofs", "1")])
  if is_early { go_to_last_pass(tab) } else { print_last_pass(tab) }
  set_aside(tab, 15)
  if is_early { open_early_check(tab) } else { open_check(tab) }
  expect tab.is_visible("Set aside, and lost for good unless put back: sheet 15.")
  expect not tab.is_visible("I accept the loss")
  tab.click("Number them")
  expect tab.is_visible("Record of an edition")
  expect marks(tab) == edition_of([10, 5, 6, 1, 2, 12, 13, 4, 8, 14]) + ["A/P 1/1: 9"]
}

test "another tab's new paper and makers don't stop numbering, and go on the record and certificates" {
  set_time_limit(2m)
  tab = open_tab("/")
  print_last_pass(tab)
  open_check(tab)
  entries = [("Paper", "Kozo"), ("Sheet size", "A3"), ("Printer", "Bo"), ("Publisher", "Tern")]
  unheard_by(tab, other => edit_plan(other, entries))
  tab.click("Number them")
  expect tab.is_visible("Record of an edition")
  expect tab.texts(css("dd"))[4..8] == ["Kozo", "A3", "Bo", "Tern"]
  tab.click("Certificates")
  expect tab.texts(css("dd"))[1..5] == ["Kozo", "A3", "Bo", "Tern"]
}
