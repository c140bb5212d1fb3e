// Keeping a sheet for a number that's promised to a collector, from its field to its certificate.
import test_tabs { BrowserTab, css, open_tab }
import ../driver {
  back_up, delete_print, edit_plan, edition_of, go_to_last_pass, keep, keep_for_number, marks,
  number_edition, open_check, open_early_check, print_last_pass, restore, restore_with_promises,
  set_aside, set_edition_size, sheets, smudge,
}
import ../windows { unheard_by }

with test_tabs

const seven_is_taken = "Number 7 is promised to sheet 9, which has to be released first."

fn kept(tab: BrowserTab, number: Int) -> Text { tab.texts(css("#sheet-{number} .kept")).join("") }

fn release(tab: BrowserTab, number: Int) {
  for label in ["Open sheet {number}", "Release"] { tab.click(label) }
}

// What sheet 9's card says that it's kept for, what's in its field, and which proof is pressed.
fn keeping(tab: BrowserTab) -> List<Text> {
  pressed = tab.texts(css(".keeping [aria-pressed=true]"))
  [tab.texts(css("#sheet-9 .kept")).join(""), tab.value("Keep for number"), pressed.join("")]
}

test "a sheet is kept for a number with no proofs planned, until it's released" {
  tab = open_tab("/")
  expect tab.is_disabled("Release")
  keep_for_number(tab, 9, "10")
  expect keeping(tab) == ["Kept: no. 10", "10", ""] and tab.count(css(".kept")) == 1
  restore_with_promises(tab, [(9, 12)])
  tab.click("Open sheet 9")
  expect keeping(tab) == ["Kept: no. 12", "12", ""]
  tab.click("Release")
  expect keeping(tab) == ["", "", ""] and tab.is_disabled("Release")
}

test "a number replaces a proof, and a proof replaces a number, even one that's being typed" {
  tab = open_tab("/")
  edit_plan(tab, [("Artist's proofs", "1")])
  keep(tab, 9, "an A/P")
  keep_for_number(tab, 9, "2")
  expect keeping(tab) == ["Kept: no. 2", "2", ""]
  tab.type("Keep for number", "3")
  tab.click("Keep for an A/P")
  expect keeping(tab) == ["Kept: A/P", "", "A/P"]
}

test "a sheet isn't kept for a number that another tab has dropped from the plan" {
  tab = open_tab("/")
  unheard_by(tab, other => set_edition_size(other, 8))
  keep_for_number(tab, 9, "9")
  expect keeping(tab) == ["", "", ""]
  expect tab.is_visible(
    "The planned edition has no such number. This takes a whole number from 1 to 8."
  )
}

type Holder = in_sight | set_aside | unheard_of

test "a number that another sheet is kept for is refused, and that sheet is named" {
  set_time_limit(2m)
  tab = open_tab("/")
  keep_for_number(tab, 10, "2")
  match Holder.all[each(0..Holder.all.size)] {
    :in_sight => keep_for_number(tab, 9, "7")
    :set_aside => {
      keep_for_number(tab, 9, "7")
      set_aside(tab, 9)
    }
    :unheard_of => unheard_by(tab, other => keep_for_number(other, 9, "7"))
  }

  keep_for_number(tab, 10, "7")
  expect [9, 10].map(number => kept(tab, number)) == ["Kept: no. 7", "Kept: no. 2"]
  expect tab.is_visible(seven_is_taken) and tab.value("Keep for number") == "2"
}

test "a number that's refused as the page is reloaded is told of afterward" {
  tab = open_tab("/")
  keep_for_number(tab, 9, "7")
  tab.click("Open sheet 10")
  tab.type("Keep for number", "7")
  tab.reload()
  expect kept(tab, 10) == "" and tab.is_visible(seven_is_taken)
}

test "a sheet can be given its own number again, and another can have it after a release" {
  set_time_limit(2m)
  tab = open_tab("/")
  keep_for_number(tab, 9, "7")
  keep_for_number(tab, 9, "07")
  expect tab.count(css(".toast")) == 0
  release(tab, 9)
  keep_for_number(tab, 10, "7")
  print_last_pass(tab)
  number_edition(tab)
  expect tab.texts(css("#edition small")) == sheets([15, 5, 6, 1, 2, 12, 10, 13, 4, 8])
}

test "a smaller edition is refused while it would leave out a promised number" {
  set_time_limit(2m)
  tab = open_tab("/")
  keep_for_number(tab, 14, "10")
  keep_for_number(tab, 9, "8")
  edit_plan(tab, [("Edition size", "8"), ("Paper", "Kozo")])
  expect tab.texts(css("dialog .alert"))
    == ["An edition of 8 would leave out number 10, promised to sheet 14. Release it first."]
  expect tab.value("Edition size") == "8" and tab.value("Paper") == "Kozo"

  tab.type("Edition size", "7")
  tab.click("Save the plan")
  expect tab.texts(css("dialog .alert")) == [
    "An edition of 7 would leave out number 8, promised to sheet 9; number 10, promised to sheet 14. "
      + "Release them first.",
  ]

  tab.click("Cancel")
  expect tab.has_text(css(".supply"), "for an edition of 10 ")
  release(tab, 14)
  set_edition_size(tab, 8)
  expect tab.has_text(css(".supply"), "for an edition of 8 ")
}

test "a smaller edition is refused for a promise that this tab hasn't heard of" {
  tab = open_tab("/")
  unheard_by(tab, other => keep_for_number(other, 14, "10"))
  set_edition_size(tab, 8)
  expect tab.has_text(css("dialog"), "number 10, promised to sheet 14")
}

test "on a phone, that refusal is brought into sight" {
  tab = open_tab("/")
  keep_for_number(tab, 14, "10")
  tab.resize(390, 800)
  tab.click("Edit plan")
  tab.type("Edition size", "8")
  tab.press("enter")
  box = tab.bounding_box(css("#problem"))
  expect box.y >= 0.0 and box.y + box.height <= 800.0
}

test "the carving check says what each sheet that it would leave behind is kept for" {
  set_time_limit(2m)
  tab = open_tab("/")
  keep_for_number(tab, 14, "10")
  keep_for_number(tab, 9, "8")
  keep_for_number(tab, 1, "1")
  tab.click("Carve for pass 5…")
  expect tab.count(css("#left-behind li")) == 6
  expect tab.texts(css("#kept-behind"))
    == ["Sheet 9 is kept for no. 8. Sheet 14 is kept for no. 10."]
}

test "it says so of a spoiled or set-aside sheet too, and that needs no tick" {
  set_time_limit(2m)
  tab = open_tab("/")
  edit_plan(tab, [("Artist's proofs", "1")])
  keep(tab, 11, "an A/P")
  keep_for_number(tab, 9, "8")
  set_aside(tab, 9)
  for label in ["Print the 5 waiting", "Carve for pass 5…"] { tab.click(label) }
  expect tab.texts(css("#kept-behind"))
    == ["Sheet 9 is kept for no. 8. Sheet 11 is kept for an A/P."]
  expect tab.is_enabled("Carve the block")
}

test "a sheet that's kept for number 1 gets it, with no tick, and then can't be kept or released" {
  set_time_limit(2m)
  tab = open_tab("/")
  keep_for_number(tab, 4, "1")
  expect tab.texts(css("#sheet-4 .kept")) == ["Kept: no. 1"]
  tab.reload()
  expect tab.texts(css("#sheet-4 .kept")) == ["Kept: no. 1"]

  print_last_pass(tab)
  open_check(tab)
  expect tab.count(css(".kept-in-vain")) == 0 and not tab.is_visible("I accept the loss")
  tab.click("Number them")
  expect marks(tab) == edition_of([4, 15, 10, 5, 6, 1, 2, 12, 13, 8])
  expect tab.texts(css("#pile-artists_proof small")) == sheets([9, 14])

  for label in ["Board", "Open sheet 4"] { tab.click(label) }
  expect tab.texts(css("#sheet-4 .mark")) == ["1/10"] and tab.count(css(".kept, .keeping")) == 0
}

test "kept numbers are in the record, the CSV and the certificates, and in a backup's too" {
  set_time_limit(2m)
  (tab, other) = (open_tab("/"), open_tab("/", browser: "phone"))
  keep_for_number(tab, 9, "7")
  keep_for_number(tab, 15, "10")
  unfinished = back_up(tab)
  print_last_pass(tab)
  number_edition(tab)

  // The backup may be from before the numbering, or from after it.
  delete_print(other)
  if each(true, false) {
    restore(other, unfinished)
    print_last_pass(other)
    number_edition(other)
  } else {
    restore(other, back_up(tab))
  }

  edition = [10, 5, 6, 1, 2, 12, 9, 13, 4, 15]
  for it in [tab, other] {
    expect marks(it) == edition_of(edition)
    expect it.texts(css("#pile-artists_proof small")) == sheets([8, 14])
    record_text = it.screen()
    it.click("Download CSV")
    csv = it.downloads().last()?.text() else panic("nothing was downloaded")
    expect csv.lines()[7].starts_with("7 of 10,9,")
    it.click("Certificates")
    expect it.texts(css(".impression small")) == sheets(edition)
    expect it.texts(css(".pencil"))[6] == "7/10"
    for text in [record_text, csv, it.screen()] { expect not text.lower_ascii().contains("kept") }
  }
}

test "a kept number and kept proofs all get their places, and the certificates count them" {
  set_time_limit(2m)
  tab = open_tab("/")
  edit_plan(tab, [("Edition size", "7"), ("Artist's proofs", "2"), ("Printer's proofs", "1")])
  for label in ["Edit plan", "B.A.T.", "Save the plan"] { tab.click(label) }
  keep_for_number(tab, 14, "3")
  keep(tab, 9, "the B.A.T.")
  keep(tab, 15, "an A/P")
  print_last_pass(tab)
  number_edition(tab)
  expect marks(tab)
    == edition_of([10, 5, 14, 6, 1, 2, 12])
      + ["B.A.T.: 9", "A/P 1/2: 15", "A/P 2/2: 13", "P/P 1/1: 4"]
  expect tab.texts(css("#pile-extra small")) == sheets([8])

  tab.click("Certificates")
  counts = "7 in the edition, 1 approved proof (B.A.T.), 2 artist's proofs (A/P), "
    + "1 printer's proof (P/P), 1 extra, 1 variant, 3 state proofs, 16 in all"
  expect tab.texts(css(".copies li")).join(", ") == List.filled(11, counts).join(", ")

  // Inside margins of half an inch, A4 is this many pixels wide, and Letter this many high.
  tab.resize(697, 960)
  tab.set_printing(true)
  expect tab.bounding_boxes(css(".certificate")).count(box => box.height <= 960.0) == 11
}

// Takes steps on the board, and gives the marks in the draft that follows.
fn marks_after(tab: BrowserTab, steps: fn()) -> List<Text> {
  tab.click("Board")
  steps()
  tab.click("Edition")
  marks(tab)
}

test "the draft follows a sheet from a proof to a number and back, and to its release" {
  set_time_limit(2m)
  tab = open_tab("/")
  edit_plan(tab, [("Artist's proofs", "1")])
  print_last_pass(tab)
  keep(tab, 9, "an A/P")
  as_second = edition_of([15, 9, 10, 5, 6, 1, 2, 12, 13, 4]) + ["A/P 1/1: 8"]
  best_first = edition_of([15, 10, 5, 6, 1, 2, 12, 13, 4, 8])
  expect marks_after(tab, () => keep_for_number(tab, 9, "2")) == as_second
  expect marks_after(tab, () => keep(tab, 9, "an A/P")) == best_first + ["A/P 1/1: 9"]
  expect marks_after(tab, () => keep_for_number(tab, 9, "2")) == as_second
  expect marks_after(tab, () => release(tab, 9)) == best_first + ["A/P 1/1: 14"]
  expect tab.texts(css("#pile-extra small")) == sheets([9])
}

test "a sheet gets its number at an early ending, whatever was refused in its place" {
  set_time_limit(2m)
  tab = open_tab("/")
  for entry in ["1", "0", "2.5", "seven"] { keep_for_number(tab, 9, entry) }
  go_to_last_pass(tab)
  open_early_check(tab)
  tab.click("Number them")
  expect tab.is_visible("Record of an edition")
  expect marks(tab) == edition_of([9, 15, 10, 5, 6, 1, 2, 12, 13, 4])
}

test "a tab that hasn't heard of a kept number numbers nothing, though the sheets are the same" {
  set_time_limit(2m)
  tab = open_tab("/")
  print_last_pass(tab)
  open_check(tab)
  unheard_by(tab, other => keep_for_number(other, 10, "1"))
  tab.click("Number them")
  expect tab.is_visible("The draft has changed, so nothing was numbered. Check it again.")
  expect tab.is_visible("Draft, not yet numbered")
  expect marks(tab) == edition_of([10, 15, 5, 6, 1, 2, 12, 13, 4, 8])
}

fn in_vain(purpose: Str, which: Str) -> Text {
  "Kept for {purpose}, but won't be marked as that: {which}."
}

test "the check names a sheet that's spoiled, is beaten to its number or has one that was dropped" {
  set_time_limit(2m)
  tab = open_tab("/")
  edit_plan(tab, [("Artist's proofs", "1")])
  keep(tab, 7, "an A/P")
  set_edition_size(tab, 9)
  restore_with_promises(tab, [(1, 10), (3, 5), (4, 2), (8, 2), (9, 2), (14, 1)])
  print_last_pass(tab)
  tab.click("Edition")
  expect marks(tab) == edition_of([14, 4, 15, 10, 5, 6, 1, 2, 12]) + ["A/P 1/1: 13"]
  open_check(tab)
  expect tab.texts(css(".kept-in-vain")) == [
    in_vain("number 2", "sheets 8 and 9"),
    in_vain("number 5", "sheet 3"),
    in_vain("number 10", "sheet 1"),
    in_vain("an A/P", "sheet 7"),
  ]

  expect tab.is_enabled("Number them") and not tab.is_visible("I accept the loss")
}

test "the check names a sheet whose number a short edition doesn't reach" {
  set_time_limit(2m)
  tab = open_tab("/")
  keep_for_number(tab, 15, "10")
  print_last_pass(tab)
  for number in [1, 2, 4] { smudge(tab, number) }
  tab.click("Edition")
  expect marks(tab) == edition_of([15, 10, 5, 6, 12, 13, 8, 14, 9])
  open_check(tab)
  expect tab.texts(css(".kept-in-vain")) == [in_vain("number 10", "sheet 15")]
}

test "a backup that has a double promise and one outside its plan opens, changes and is numbered" {
  set_time_limit(2m)
  tab = open_tab("/")
  restore_with_promises(tab, [(9, 7), (10, 7), (14, 12)])
  edit_plan(tab, [("Paper", "Kozo")])
  tab.reload()

  print_last_pass(tab)
  open_check(tab)
  expect tab.texts(css(".kept-in-vain")) == [
    in_vain("number 7", "sheet 9"),
    in_vain("number 12", "sheet 14"),
  ]

  tab.click("Number them")
  expect tab.texts(css("#edition small")) == sheets([15, 5, 6, 1, 2, 12, 10, 13, 4, 8])
    and tab.is_visible("Kozo")
}
