import test_tabs { BrowserTab, css, open_tab }
import ../driver {
  back_up, delete_print, drag, edit_plan, flaw_on, go_to_last_pass, hanging, keep, keep_for_number,
  number_edition, number_every_series, open_check, open_print, open_run, print_last_pass, restore,
  restore_with_promises, set_aside, set_edition_size, sheets, smudge, start_print,
}
import ../plan { Plan, max_passes }
import ../samples { alike_passes, monday, printed_run }
import ../windows { unheard_by }

with test_tabs

fn row(tab: BrowserTab, at: Int) -> List<Text> { tab.texts(css("tbody tr:nth-of-type({at}) td")) }

test "there's nothing to number before a sheet has the last pass" {
  tab = open_tab("/")
  go_to_last_pass(tab)
  expect tab.is_disabled("Sort the edition")
  tab.click("Edition")
  expect tab.is_visible("Nothing to number yet")
}

test "the record numbers the best aligned sheets, and sorts the rest" {
  tab = open_tab("/")
  print_last_pass(tab)
  tab.click("Sort the edition")
  expect tab.is_visible("Draft, not yet numbered")
  number_edition(tab)
  tab.reload()

  expect tab.texts(css("#edition .pencil")) == List.filled_by(10, at => "{at + 1}/10")
  expect tab.texts(css("#edition small")) == sheets([15, 10, 5, 6, 1, 2, 12, 13, 4, 8])
  expect tab.texts(css("#pile-artists_proof small")) == sheets([9, 14])
  expect tab.texts(css("#pile-variant small")) == sheets([7])
  expect tab.texts(css("#pile-state_proof small")) == sheets([3, 11, 16])
  expect tab.texts(css("dd"))[..4] == [
    "10, numbered 1/10 to 10/10",
    "6 of 16",
    "Every pass within 0.50 mm of the marks",
    "March 1, 2027",
  ]
}

test "the record shows the paper and the makers, leaving out blanks" {
  tab = open_tab("/")
  edit_plan(tab, [("Paper", " Kozo "), ("Sheet size", "38 × 28 cm"), ("Printer", "  ")])
  edit_plan(tab, [("Publisher", "Tern Editions")])
  print_last_pass(tab)
  number_edition(tab)
  expect tab.texts(css("dt"))[4..] == ["Paper", "Sheet size", "Publisher", "Inks, in order"]
  expect tab.texts(css("dd"))[4..7] == ["Kozo", "38 × 28 cm", "Tern Editions"]
}

test "backing out of the numbering leaves the run open" {
  tab = open_tab("/")
  print_last_pass(tab)
  tab.click("Sort the edition")
  tab.click("Number the edition…")
  if each(true, false) { tab.click("Not yet") } else { tab.press("escape") }
  expect not tab.is_visible("Before you number") and tab.is_visible("Draft, not yet numbered")
}

test "a tab that hasn't heard of a smudge numbers nothing, and shows the new draft" {
  tab = open_tab("/")
  print_last_pass(tab)
  open_check(tab)
  expect not tab.is_visible("I accept the loss")
  unheard_by(tab, other => smudge(other, 15))
  before = tab.stored(:unsent, "shelf")
  tab.click("Number them")
  expect tab.is_visible("Draft, not yet numbered") and tab.stored(:unsent, "shelf") == before
  expect tab.is_visible("The draft has changed, so nothing was numbered. Check it again.")

  redrafted = sheets([10, 5, 6, 1, 2, 12, 13, 4, 8, 14])
  expect tab.count(css("dialog")) == 0 and tab.texts(css("#edition small")) == redrafted
  number_edition(tab)
  expect tab.is_visible("Record of an edition") and tab.texts(css("#edition small")) == redrafted
}

test "a check that's open when another tab changes the draft gives the new one" {
  (tab, other) = (open_tab("/"), open_tab("/"))
  print_last_pass(tab)
  open_check(tab)
  expect tab.count(css("#redrafted")) == 0
  smudge(other, 15)
  expect tab.has_text(css("#redrafted"), "it now has sheets 10, 5, 6, 1, 2, 12, 13, 4, 8 and 14.")
}

test "the numbering check also lists a clean sheet that's set aside, and doesn't count it" {
  tab = open_tab("/")
  go_to_last_pass(tab)
  set_aside(tab, 9)
  tab.click("Print the 11 waiting")
  tab.click("It's dry, so print")
  open_check(tab)
  expect tab.is_visible("Set aside, and lost for good unless put back: sheet 9.")
  expect tab.has_text(css("#stragglers"), "sheets 3, 7, 11 and 16.")
  expect tab.has_text(css("#verdict"), "11 good sheets") and tab.is_enabled("Number them")
}

test "the table and the spreadsheet have a row for every sheet" {
  tab = open_tab("/")
  print_last_pass(tab)
  number_edition(tab)
  expect tab.count(css("tbody tr")) == 16
  notes = "Pass 4 is out of alignment. It missed pass 5."
  expect row(tab, 14)
    == ["State proof", "3", "Straw, Apricot, Verdigris, Deep teal", "1.50", "78.0", notes]

  tab.click("Download CSV")
  lines = tab.downloads()[0].text().lines()
  expect lines.size == 17
  expect lines[1].starts_with("1 of 10,")
  expect lines[14] == `State proof,3,"Straw, Apricot, Verdigris, Deep teal",1.50,78.0,` + notes
}

test "an edition that falls short says so, and is numbered out of its real size" {
  tab = open_tab("/")
  go_to_last_pass(tab)
  tab.click("Mark 14 dry")
  for number in [2, 9] { drag(tab, number, 5) }
  tab.click("Sort the edition")
  tab.click("Number the edition…")
  expect tab.is_visible("10 good sheets would be left behind")
  expect tab.texts(css("#verdict"))
    == ["2 good sheets for an edition of 10 (8 short). The edition will be numbered 1/2 to 2/2."]
  tab.click("I accept the loss")
  tab.click("Number them")
  expect tab.texts(css(".pencil")) == ["1/2", "2/2"]
  expect tab.is_visible("2, numbered 1/2 to 2/2 (10 were planned)")
  tab.click("Board")
  expect flaw_on(tab, 1) == "Missed a pass" and flaw_on(tab, 2) == ""
}

fn print_one(tab: BrowserTab, number: Int) {
  tab.click("Open sheet {number}")
  tab.click("Print pass 5")
  tab.click("It's dry, so print")
}

test "good sheets are left behind at numbering only once that's ticked" {
  tab = open_tab("/")
  for number in [9, 11] { set_aside(tab, number) }
  for label in ["Print the 5 waiting", "Carve for pass 5…", "Carve the block"] { tab.click(label) }
  print_one(tab, 1)
  open_check(tab)
  expect not tab.is_visible("End at pass 4…")
  expect tab.texts(css("#left-behind li")) == sheets([2, 4, 5, 6, 8, 10, 12, 13, 14, 15])
  expect tab.is_disabled("Number them")

  tab.click("I accept the loss")
  tab.click("Not yet")
  tab.click("Number the edition…")
  expect tab.is_disabled("Number them")
  tab.click("I accept the loss")
  tab.click("Number them")
  expect tab.is_visible("Record of an edition")
  expect tab.texts(css("#edition .pencil, #edition small")) == ["1/1", "Sheet 1"]
}

test "a loss that another tab changes, down to an empty edition, has to be ticked again" {
  (tab, other) = (open_tab("/"), open_tab("/"))
  go_to_last_pass(tab)
  print_one(tab, 1)
  open_check(tab)
  tab.click("I accept the loss")
  smudge(other, 1)
  expect tab.has_text(css("#verdict"), "Nothing will be numbered.")
  expect tab.is_disabled("Number them") and not tab.is_checked("I accept the loss")
  tab.click("I accept the loss")
  tab.click("Number them")
  expect tab.is_visible("Record of an edition") and tab.is_visible("None (10 were planned)")
}

test "a shortage that this tab hasn't heard of stops the numbering, though the sheets are the same" {
  tab = open_tab("/")
  print_last_pass(tab)
  set_edition_size(tab, 12)
  open_check(tab)
  unheard_by(tab, other => set_edition_size(other, 13))
  tab.click("Number them")
  expect tab.is_visible("What numbering would cost has changed, so check it again.")
  tab.click("Number the edition…")
  expect tab.has_text(css("#verdict"), "(1 short)") and tab.is_disabled("Number them")
}

fn open_early_check(tab: BrowserTab) {
  for label in ["Edition", "End at pass 4…", "Number the edition…"] { tab.click(label) }
}

// All that the draft and the record have in common, with how much of the block each pass prints.
fn contents(tab: BrowserTab) -> List<Text> {
  masks = ["mask", "mask path[fill=white]"].map(it => "{tab.count(css(it))}")
  tab.texts(css(".record li, .record td")) + masks
}

test "a run that ends at pass 4 is numbered as if only four had been planned" {
  set_time_limit(2m)
  (tab, other) = (open_tab("/"), open_tab("/", browser: "phone"))
  go_to_last_pass(tab)
  open_early_check(tab)
  drafted = contents(tab)
  expect not tab.is_visible("I accept the loss")
  tab.click("Number them")
  expect tab.is_visible("Record of an edition") and contents(tab) == drafted

  expect tab.texts(css("#edition .pencil")) == List.filled_by(10, at => "{at + 1}/10")
  expect tab.texts(css("#edition small")) == sheets([15, 10, 5, 6, 1, 2, 12, 13, 4, 8])
  expect tab.texts(css("#pile-artists_proof small")) == sheets([9, 14])
  expect tab.texts(css(".inks li")) == ["Straw", "Apricot", "Verdigris", "Deep teal"]
  expect tab.texts(css("tbody tr:nth-of-type(n + 13) td:last-child")) == [
    "Pass 3 is in Heather, not the planned Verdigris. A trial, for a warmer evening.",
    "Pass 2 is smudged. It missed pass 4.",
    "It missed passes 3 and 4. Slipped behind the rack, and was found after the carving.",
    "Pass 4 is out of alignment.",
  ]

  tab.reload()
  delete_print(other)
  restore(other, back_up(tab))
  for it in [tab, other] {
    expect it.is_visible("Record of an edition") and contents(it) == drafted
  }

  tab.click("Board")
  expect tab.texts(css(".line header small")).last() == "Finished" and flaw_on(tab, 1) == ""
}

test "an early ending changes nothing until it's numbered, and its loss has to be ticked" {
  set_time_limit(2m)
  tab = open_tab("/")
  for label in ["Carve for pass 5…", "I accept the loss", "Carve the block"] { tab.click(label) }
  before = tab.stored(:unsent, "shelf")
  open_early_check(tab)
  tab.click("Not yet")
  tab.click("Don't end it")
  expect tab.is_visible("End at pass 4…") and tab.stored(:unsent, "shelf") == before
  tab.click("Board")
  drag(tab, 9, 4)
  expect tab.is_visible("Pass 4 has been carved away, so no sheet can gain or lose it.")
  expect tab.has_text(css(".press"), "Pass 5 of 5") and tab.is_enabled("Print the 6 waiting")

  open_early_check(tab)
  expect tab.has_text(css("#verdict"), "(4 short)") and tab.is_disabled("Number them")
  tab.click("I accept the loss")
  tab.click("Number them")
  expect tab.texts(css("#edition .pencil")) == List.filled_by(6, at => "{at + 1}/6")
  expect tab.texts(css("#edition small")) == sheets([5, 6, 1, 2, 4, 8])
  expect tab.texts(css("#pile-state_proof small")) == sheets([9, 10, 11, 12, 13, 14, 15, 16])
}

test "a print is offered an ending after its second carving, and not its first" {
  tab = open_tab("/")
  start_print(tab, "Moth")
  for label in ["Print the 16 waiting", "Carve for pass 2…", "Carve the block", "Edition"] {
    tab.click(label)
  }

  expect tab.is_visible("Nothing to number yet") and tab.count(css(".not-yet button")) == 0
  for label in ["Board", "Print the 16 waiting", "It's dry, so print", "Carve for pass 3…"] {
    tab.click(label)
  }

  for label in ["Carve the block", "Edition"] { tab.click(label) }
  expect tab.texts(css(".not-yet button")) == ["End at pass 2…"]
}

test "a run isn't ended early once another tab has printed the next pass, heard of or not" {
  set_time_limit(2m)
  tab = open_tab("/")
  go_to_last_pass(tab)
  open_early_check(tab)
  if each(true, false) {
    print_one(open_tab("/"), 1)
  } else {
    unheard_by(tab, other => print_one(other, 1))
    tab.click("Number them")
  }

  expect tab.count(css("dialog")) == 0 and tab.is_visible("Draft, not yet numbered")
  expect tab.texts(css("#edition small")) == sheets([1]) and tab.count(css(".inks li")) == 5
}

test "nothing on the board changes once the edition is numbered" {
  tab = open_tab("/")
  print_last_pass(tab)
  number_edition(tab)
  tab.click("Board")
  drag(tab, 7, 6)
  expect tab.is_visible("The edition has been numbered, so nothing can change.")
  expect hanging(tab, 6) == "" and tab.is_disabled("Right, mm")
  expect tab.texts(css("aside .badge")) == ["Variant"]
}

test "a printout has the record, without the buttons" {
  tab = open_tab("/")
  print_last_pass(tab)
  number_edition(tab)
  expect tab.is_visible("Print the record")
  tab.set_printing(true)
  expect tab.is_visible("Record of an edition") and tab.is_visible("10/10")
  expect not tab.is_visible("Print the record") and not tab.is_visible("Board")
}

test "a long record has all its rows, and fits a phone" {
  tab = open_tab("/")
  tab.click("New print")
  tab.type("Title", "Moth")
  tab.type("Sheets", "60")
  for _ in 0..3 { tab.click("Remove pass 1") }
  tab.click("Start the run")
  tab.click("Print the 60 waiting")
  tab.click("Carve for pass 2…")
  tab.click("Carve the block")
  tab.click("Print the 60 waiting")
  tab.click("It's dry, so print")
  number_edition(tab)
  expect tab.count(css("tbody tr")) == 60
  tab.resize(390, 800)
  expect not tab.overflows_horizontally(css("html"))
}

test "the record shows the planned inks in order, and each sheet's own" {
  tab = open_tab("/")
  open_print(tab, "Harbor Light (numbered)")
  expect tab.texts(css(".inks li")) == ["Lamplight", "Sea glass", "Cerulean", "Indigo"]
  expect row(tab, 11)[..2] == ["Variant", "5"]
  expect row(tab, 11)[5] == "Pass 3 is in Ember, not the planned Cerulean."
  ember = tab.attribute(css("tbody tr:nth-of-type(11) .swatch:nth-child(3)"), "style") else ""
  expect ember.replace(",", "").contains("212 96 63")
}

// An A4 page is this many pixels wide, inside its margins.
fn fits_on_paper(tab: BrowserTab) -> Bool {
  tab.resize(718, 1000)
  tab.set_printing(true)
  not tab.overflows_horizontally(css("html"))
}

test "a link in a remark doesn't push the printed record off the paper" {
  tab = open_tab("/")
  tab.type("Remark", "See https://example.com/scans/heron_at_dusk/sheet_01_in_raking_light.tiff")
  print_last_pass(tab)
  number_edition(tab)
  expect fits_on_paper(tab)
}

test "the printed record fits the paper with the most passes, and every text at its longest" {
  (title, passes) = ("W".repeat(80), alike_passes(max_passes, "W".repeat(40)))
  var run = printed_run(Plan { title, artist: title, edition_size: 1, tolerance: 10, passes }, 2)
  run.set_remark(1, "W".repeat(300))
  run.number_edition(monday)
  tab = open_run(run)
  expect tab.is_visible("Record of an edition") and fits_on_paper(tab)

  // The notes still have room for a few words on each line.
  expect tab.bounding_box(css("tbody tr:first-child td:last-child")).width >= 150.0
}

// Each sheet that the record shows with a mark, as in "A/P 1/2: 14".
fn marks(tab: BrowserTab) -> List<Text> {
  numbers = tab.texts(css(".mounted + small")).map(it => it.replace("Sheet ", ""))
  pencilled = tab.texts(css(".pencil"))
  List.filled_by(pencilled.size, at => "{pencilled[at]}: {numbers[at]}")
}

fn edition_of(numbers: [Int]) -> List<Text> {
  List.filled_by(numbers.size, at => "{at + 1}/{numbers.size}: {numbers[at]}")
}

test "a run that's a proof short is numbered once that's ticked, and its record says so" {
  tab = open_tab("/")
  edit_plan(tab, [("Artist's proofs", "2"), ("Printer's proofs", "1")])
  for label in [
    "Print the 6 waiting",
    "Carve for pass 5…",
    "I accept the loss",
    "Carve the block",
  ] {
    tab.click(label)
  }

  for label in ["Print the 12 waiting", "It's dry, so print"] { tab.click(label) }
  open_check(tab)
  expect tab.is_visible("No good sheet would be left behind") and tab.is_disabled("Number them")
  expect tab.has_text(
    css("#verdict"),
    "12 good sheets for an edition of 10 and 3 proofs (1 short).",
  )
  tab.click("I accept the loss")
  tab.click("Number them")

  expect marks(tab)
    == edition_of([15, 10, 5, 6, 1, 2, 12, 13, 4, 8]) + ["A/P 1/2: 14", "A/P 2/2: 9"]
  expect tab.texts(css("dt, dd"))[..8] == [
    "Edition",
    "10, numbered 1/10 to 10/10",
    "Artist's proofs",
    "2, numbered 1/2 to 2/2",
    "Printer's proofs",
    "None (1 was planned)",
    "Other sheets",
    "4 of 16",
  ]

  expect row(tab, 11)[..2] == ["A/P 1/2", "14"]
  tab.click("Download CSV")
  expect tab.downloads()[0].text().lines()[11].starts_with("A/P 1 of 2,14,")
}

test "a check that's open when another tab changes only a proof's mark gives the new one" {
  (tab, other) = (open_tab("/"), open_tab("/"))
  edit_plan(tab, [("Artist's proofs", "2")])
  print_last_pass(tab)
  open_check(tab)
  edit_plan(other, [("Artist's proofs", "1"), ("Printer's proofs", "1")])
  expect tab.has_text(css("#redrafted"), "4 and 8, then A/P 1/1 on sheet 14, P/P 1/1 on sheet 9.")
}

test "kept sheets take their places, and it's all the same after a reload and from a backup" {
  set_time_limit(2m)
  (tab, other) = (open_tab("/"), open_tab("/", browser: "phone"))
  number_every_series(tab)
  numbered = contents(tab)
  tab.reload()
  delete_print(other)
  restore(other, back_up(tab))
  for it in [tab, other] {
    expect marks(it)
      == edition_of([10, 5, 6, 1, 2, 12, 13])
        + ["B.A.T.: 9", "A/P 1/2: 15", "A/P 2/2: 4", "P/P 1/1: 8"]
    expect it.texts(css("#pile-extra small")) == sheets([14]) and contents(it) == numbered
    expect it.is_visible("Record of an edition") and it.is_visible("Somerset Satin 300 gsm")
  }
}

test "the check names the sheets that won't be what they're kept for, and the edition comes first" {
  set_time_limit(2m)
  tab = open_tab("/")
  edit_plan(tab, [("Artist's proofs", "2")])
  for number in [3, 5, 10, 15] { keep(tab, number, "an A/P") }
  print_last_pass(tab)
  tab.click("Edition")
  expect marks(tab)
    == edition_of([5, 6, 1, 2, 12, 13, 4, 8, 14, 9]) + ["A/P 1/2: 15", "A/P 2/2: 10"]
  open_check(tab)
  named = "Kept for an A/P, but won't be marked as that:"
  expect tab.texts(css(".kept-in-vain")) == ["{named} sheets 3 and 5."]
  expect tab.is_enabled("Number them") and not tab.is_visible("I accept the loss")

  for label in ["Not yet", "Board"] { tab.click(label) }
  for number in [1, 2] { smudge(tab, number) }
  tab.click("Edition")
  expect marks(tab) == edition_of([15, 10, 5, 6, 12, 13, 4, 8, 14, 9])
  open_check(tab)
  expect tab.texts(css(".kept-in-vain")) == ["{named} sheets 3, 5, 10 and 15."]
  expect tab.is_disabled("Number them") and tab.is_visible("I accept the loss")
}

test "a tab that hasn't heard of a kept sheet numbers nothing, though the edition is the same" {
  set_time_limit(2m)
  tab = open_tab("/")
  edit_plan(tab, [("Edition size", "9"), ("Artist's proofs", "1")])
  print_last_pass(tab)
  edition = edition_of([15, 10, 5, 6, 1, 2, 12, 13, 4])
  tab.click("Edition")
  expect marks(tab) == edition + ["A/P 1/1: 8"]
  open_check(tab)
  unheard_by(tab, other => keep(other, 9, "an A/P"))
  tab.click("Number them")
  expect tab.is_visible("The draft has changed, so nothing was numbered. Check it again.")
  expect tab.is_visible("Draft, not yet numbered") and marks(tab) == edition + ["A/P 1/1: 9"]
  expect tab.texts(css("#pile-extra small")) == sheets([8, 14])
}

test "a finished sheet that's set aside is listed as lost, whether or not the run ends early" {
  set_time_limit(2m)
  is_early = each(false, true)
  tab = open_tab("/")
  edit_plan(tab, [("Artist's proofs", "1")])
  if is_early { go_to_last_pass(tab) } else { print_last_pass(tab) }
  set_aside(tab, 15)
  if is_early { open_early_check(tab) } else { open_check(tab) }
  expect tab.is_visible("Set aside, and lost for good unless put back: sheet 15.")
  expect not tab.is_visible("I accept the loss")
  tab.click("Number them")
  expect tab.is_visible("Record of an edition")
  expect marks(tab) == edition_of([10, 5, 6, 1, 2, 12, 13, 4, 8, 14]) + ["A/P 1/1: 9"]
}

test "once a run is numbered, its cards show their marks in place of what they were kept for" {
  set_time_limit(2m)
  tab = open_tab("/")
  expect tab.count(css(".mark")) == 0
  number_every_series(tab)
  tab.click("Board")
  expect [10, 9, 15, 4, 8, 14, 7].map(number => tab.texts(css("#sheet-{number} .mark")).join(""))
    == ["1/7", "B.A.T.", "A/P 1/2", "A/P 2/2", "P/P 1/1", "", ""]
  expect tab.count(css(".mark")) == 11 and tab.count(css(".kept, .keeping")) == 0
  tab.click("Open sheet 15")
  expect tab.texts(css("aside .badge")) == ["A/P 1/2"]
}

test "another tab's new paper and makers don't stop numbering, and go on the record and certificates" {
  set_time_limit(2m)
  tab = open_tab("/")
  print_last_pass(tab)
  open_check(tab)
  entries = [("Paper", "Kozo"), ("Sheet size", "A3"), ("Printer", "Bo"), ("Publisher", "Tern")]
  unheard_by(tab, other => edit_plan(other, entries))
  tab.click("Number them")
  expect tab.is_visible("Record of an edition")
  expect tab.texts(css("dd"))[4..8] == ["Kozo", "A3", "Bo", "Tern"]
  tab.click("Certificates")
  expect tab.texts(css("dd"))[1..5] == ["Kozo", "A3", "Bo", "Tern"]
}

fn in_vain(purpose: Str, which: Str) -> Text {
  "Kept for {purpose}, but won't be marked as that: {which}."
}

test "the check names a sheet that's spoiled, is beaten to its number or has one that was dropped" {
  set_time_limit(2m)
  tab = open_tab("/")
  edit_plan(tab, [("Artist's proofs", "1")])
  keep(tab, 7, "an A/P")
  set_edition_size(tab, 9)
  restore_with_promises(tab, [(1, 10), (3, 5), (4, 2), (8, 2), (9, 2), (14, 1)])
  print_last_pass(tab)
  tab.click("Edition")
  expect marks(tab) == edition_of([14, 4, 15, 10, 5, 6, 1, 2, 12]) + ["A/P 1/1: 13"]
  open_check(tab)
  expect tab.texts(css(".kept-in-vain")) == [
    in_vain("number 2", "sheets 8 and 9"),
    in_vain("number 5", "sheet 3"),
    in_vain("number 10", "sheet 1"),
    in_vain("an A/P", "sheet 7"),
  ]

  expect tab.is_enabled("Number them") and not tab.is_visible("I accept the loss")
}

test "the check names a sheet whose number a short edition doesn't reach" {
  set_time_limit(2m)
  tab = open_tab("/")
  keep_for_number(tab, 15, "10")
  print_last_pass(tab)
  for number in [1, 2, 4] { smudge(tab, number) }
  tab.click("Edition")
  expect marks(tab) == edition_of([15, 10, 5, 6, 12, 13, 8, 14, 9])
  open_check(tab)
  expect tab.texts(css(".kept-in-vain")) == [in_vain("number 10", "sheet 15")]
}

test "a sheet that's kept for number 1 gets it, with no tick, and then can't be kept or released" {
  set_time_limit(2m)
  tab = open_tab("/")
  keep_for_number(tab, 4, "1")
  expect tab.texts(css("#sheet-4 .kept")) == ["Kept: no. 1"]
  tab.reload()
  expect tab.texts(css("#sheet-4 .kept")) == ["Kept: no. 1"]

  print_last_pass(tab)
  open_check(tab)
  expect tab.count(css(".kept-in-vain")) == 0 and not tab.is_visible("I accept the loss")
  tab.click("Number them")
  expect marks(tab) == edition_of([4, 15, 10, 5, 6, 1, 2, 12, 13, 8])
  expect tab.texts(css("#pile-artists_proof small")) == sheets([9, 14])

  for label in ["Board", "Open sheet 4"] { tab.click(label) }
  expect tab.texts(css("#sheet-4 .mark")) == ["1/10"] and tab.count(css(".kept, .keeping")) == 0
}

test "kept numbers are in the record, the CSV and the certificates, and in a backup's too" {
  set_time_limit(2m)
  (tab, other) = (open_tab("/"), open_tab("/", browser: "phone"))
  keep_for_number(tab, 9, "7")
  keep_for_number(tab, 15, "10")
  unfinished = back_up(tab)
  print_last_pass(tab)
  number_edition(tab)

  // The backup may be from before the numbering, or from after it.
  delete_print(other)
  if each(true, false) {
    restore(other, unfinished)
    print_last_pass(other)
    number_edition(other)
  } else {
    restore(other, back_up(tab))
  }

  edition = [10, 5, 6, 1, 2, 12, 9, 13, 4, 15]
  for it in [tab, other] {
    expect marks(it) == edition_of(edition)
    expect it.texts(css("#pile-artists_proof small")) == sheets([8, 14])
    record_text = it.screen()
    it.click("Download CSV")
    csv = it.downloads().last()?.text() else panic("nothing was downloaded")
    expect csv.lines()[7].starts_with("7 of 10,9,")
    it.click("Certificates")
    expect it.texts(css(".impression small")) == sheets(edition)
    expect it.texts(css(".pencil"))[6] == "7/10"
    for text in [record_text, csv, it.screen()] { expect not text.lower_ascii().contains("kept") }
  }
}

test "a kept number and kept proofs all get their places, and the certificates count them" {
  set_time_limit(2m)
  tab = open_tab("/")
  edit_plan(tab, [("Edition size", "7"), ("Artist's proofs", "2"), ("Printer's proofs", "1")])
  for label in ["Edit plan", "B.A.T.", "Save the plan"] { tab.click(label) }
  keep_for_number(tab, 14, "3")
  keep(tab, 9, "the B.A.T.")
  keep(tab, 15, "an A/P")
  print_last_pass(tab)
  number_edition(tab)
  expect marks(tab)
    == edition_of([10, 5, 14, 6, 1, 2, 12])
      + ["B.A.T.: 9", "A/P 1/2: 15", "A/P 2/2: 13", "P/P 1/1: 4"]
  expect tab.texts(css("#pile-extra small")) == sheets([8])

  tab.click("Certificates")
  counts = "7 in the edition, 1 approved proof (B.A.T.), 2 artist's proofs (A/P), "
    + "1 printer's proof (P/P), 1 extra, 1 variant, 3 state proofs, 16 in all"
  expect tab.texts(css(".copies li")).join(", ") == List.filled(11, counts).join(", ")

  // Inside margins of half an inch, A4 is this many pixels wide, and Letter this many high.
  tab.resize(697, 960)
  tab.set_printing(true)
  expect tab.bounding_boxes(css(".certificate")).count(box => box.height <= 960.0) == 11
}

// Takes steps on the board, and gives the marks in the draft that follows.
fn marks_after(tab: BrowserTab, steps: fn()) -> List<Text> {
  tab.click("Board")
  steps()
  tab.click("Edition")
  marks(tab)
}

test "the draft follows a sheet from a proof to a number and back, and to its release" {
  set_time_limit(2m)
  tab = open_tab("/")
  edit_plan(tab, [("Artist's proofs", "1")])
  print_last_pass(tab)
  keep(tab, 9, "an A/P")
  as_second = edition_of([15, 9, 10, 5, 6, 1, 2, 12, 13, 4]) + ["A/P 1/1: 8"]
  best_first = edition_of([15, 10, 5, 6, 1, 2, 12, 13, 4, 8])
  expect marks_after(tab, () => keep_for_number(tab, 9, "2")) == as_second
  expect marks_after(tab, () => keep(tab, 9, "an A/P")) == best_first + ["A/P 1/1: 9"]
  expect marks_after(tab, () => keep_for_number(tab, 9, "2")) == as_second
  expect marks_after(tab, () => for label in ["Open sheet 9", "Release"] { tab.click(label) })
    == best_first + ["A/P 1/1: 14"]
  expect tab.texts(css("#pile-extra small")) == sheets([9])
}

test "a sheet gets its number at an early ending, whatever was refused in its place" {
  set_time_limit(2m)
  tab = open_tab("/")
  for entry in ["1", "0", "2.5", "seven"] { keep_for_number(tab, 9, entry) }
  go_to_last_pass(tab)
  open_early_check(tab)
  tab.click("Number them")
  expect tab.is_visible("Record of an edition")
  expect marks(tab) == edition_of([9, 15, 10, 5, 6, 1, 2, 12, 13, 4])
}

test "a tab that hasn't heard of a kept number numbers nothing, though the sheets are the same" {
  set_time_limit(2m)
  tab = open_tab("/")
  print_last_pass(tab)
  open_check(tab)
  unheard_by(tab, other => keep_for_number(other, 10, "1"))
  tab.click("Number them")
  expect tab.is_visible("The draft has changed, so nothing was numbered. Check it again.")
  expect tab.is_visible("Draft, not yet numbered")
  expect marks(tab) == edition_of([10, 15, 5, 6, 1, 2, 12, 13, 4, 8])
}
