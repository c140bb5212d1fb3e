import test_tabs { BrowserTab, css, open_tab }
import ../driver {
  edit_plan, go_to_last_pass, number_edition, number_every_series, open_check, open_print, open_run,
  print_last_pass, set_aside, set_edition_size, sheets,
}
import ../plan { Plan, max_passes }
import ../samples { alike_passes, fully_printed, monday, printed_run }
import ../windows { stored_shelf }

with test_tabs

fn copies(tab: BrowserTab) -> Text { tab.texts(css(".copies li")).join(", ") }

test "each marked sheet has a certificate, and they print in order without the record" {
  set_time_limit(2m)
  tab = open_tab("/")
  number_every_series(tab)
  tab.set_printing(true)
  expect tab.is_visible("Record of an edition") and tab.count(css(".certificate")) == 0
  tab.set_printing(false)

  tab.click("Certificates")
  expect tab.is_visible("Print all 11 certificates")
  tab.set_printing(true)
  expect tab.texts(css(".pencil"))
    == List.filled_by(7, at => "{at + 1}/7") + ["B.A.T.", "A/P 1/2", "A/P 2/2", "P/P 1/1"]
  expect tab.texts(css(".impression small")) == sheets([10, 5, 6, 1, 2, 12, 13, 9, 15, 4, 8])
  expect not tab.is_visible("Record of an edition") and tab.texts(css("button, select")) == []
}

test "a certificate can be printed alone, with its own sheet's picture and all its facts" {
  set_time_limit(2m)
  tab = open_tab("/")
  number_every_series(tab)
  tab.click("Board")
  on_card = tab.attribute(css("#sheet-4 .layer:first-child"), "transform")
  tab.click("Certificates")
  tab.type("Certificates to show", "A/P 2/2, sheet 4")
  expect tab.is_visible("Print this certificate")

  tab.set_printing(true)
  expect tab.texts(css(".certificate h2, .artist, .pencil"))
    == ["Heron at Dusk", "Mara Lindqvist", "A/P 2/2"]
  expect tab.attribute(css(".layer:first-child"), "transform") == on_card
  expect tab.texts(css(".inks li")) == ["Straw", "Apricot", "Verdigris", "Deep teal", "Blue black"]
  expect tab.texts(css("dt")) == ["Inks", "Paper", "Numbered"]
  expect tab.texts(css("dd"))[1..] == ["Somerset Satin 300 gsm", "March 1, 2027"]
  expect copies(tab)
    == "7 in the edition, 1 approved proof (B.A.T.), 2 artist's proofs (A/P), "
      + "1 printer's proof (P/P), 1 extra, 1 variant, 3 state proofs, 16 in all"
  expect tab.texts(css("footer span")) == ["Artist", "Publisher"]
}

test "an edition of one has one certificate, which counts the rest as artist's proofs" {
  tab = open_tab("/")
  set_edition_size(tab, 1)
  print_last_pass(tab)
  open_check(tab)
  expect tab.has_text(css("#verdict"), "The edition will be numbered 1/1.")
  expect not tab.is_visible("I accept the loss")
  for label in ["Number them", "Certificates"] { tab.click(label) }
  expect tab.texts(css(".impression small")) == sheets([15])
  expect tab.is_visible("Print this certificate")
  expect copies(tab) == "1 in the edition, 11 artist's proofs, 1 variant, 3 state proofs, 16 in all"
}

test "a draft has no certificates" {
  tab = open_tab("/")
  print_last_pass(tab)
  tab.click("Edition")
  expect not tab.is_visible("Certificates")
  number_edition(tab)
  expect tab.is_visible("Certificates")
}

test "the certificates of a run that ended early have its own inks and kinds" {
  set_time_limit(2m)
  tab = open_tab("/")
  edit_plan(tab, [("Artist's proofs", "1")])
  go_to_last_pass(tab)
  set_aside(tab, 15)
  for label in ["Edition", "End at pass 4…"] { tab.click(label) }
  number_edition(tab)
  tab.click("Certificates")
  expect tab.count(css(".certificate")) == 11
  tab.type("Certificates to show", "A/P 1/1, sheet 9")
  expect tab.texts(css(".inks li")) == ["Straw", "Apricot", "Verdigris", "Deep teal"]
  expect copies(tab)
    == "10 in the edition, 1 artist's proof (A/P), 1 variant, 2 state proofs, "
      + "1 working proof, 1 set aside, 16 in all"
}

// What the version before proofs didn't save.
const later_fields: List<Text> = [
  `,"has_bat":false,"artists_proofs":0,"printers_proofs":0`,
  `,"paper":"","sheet_size":"","printer":"","publisher":""`,
]

test "a run that was numbered before proofs were planned has the same record, and certificates" {
  tab = open_tab("/")
  tab.click("Add a sheet")
  var earlier = stored_shelf(tab)
  for fields in later_fields {
    expect earlier.contains(fields)
    earlier = earlier.replace(fields, "")
  }

  expect earlier.contains(`"positions":[9,5,0,1,10,11,6,3]`) and not earlier.contains("kept_for")
  tab.store(:unsent, "shelf", earlier)
  tab.reload()
  expect not tab.has_text(css("main"), "can't be read")
  open_print(tab, "Harbor Light (numbered)")
  expect tab.texts(css("#pile-artists_proof small")) == sheets([3, 8])

  tab.click("Certificates")
  expect tab.texts(css(".impression small")) == sheets([10, 6, 1, 2, 11, 12, 7, 4])
  each_counts =
    "8 in the edition, 2 artist's proofs, 1 variant, 2 state proofs, 1 working proof, 14 in all"
  expect copies(tab) == List.filled(8, each_counts).join(", ")
}

fn open_certificates(run: Run) -> BrowserTab {
  tab = open_run(run)
  tab.click("Certificates")
  tab
}

test "a numbered run with no marks says that it has no certificates" {
  var run = fully_printed(1)
  run.note(1, 0, :smudged(true))
  run.number_edition(monday)
  expect open_certificates(run).is_visible("No sheet has a mark, so there are no certificates.")
}

// The most passes, a sheet in every series and of every kind, and texts of these lengths.
fn wordy_run(title_length: Int, ink_length: Int, detail_length: Int) -> Run {
  (title, detail) = ("W".repeat(title_length), "W".repeat(detail_length))
  plan = Plan {
    title,
    artist: title,
    edition_size: 1,
    tolerance: 10,
    passes: alike_passes(max_passes, "W".repeat(ink_length)),
    has_bat: true,
    artists_proofs: 1,
    printers_proofs: 1,
    paper: detail,
    sheet_size: detail,
    printer: detail,
    publisher: detail,
  }

  var run = printed_run(plan, 9)
  run.set_aside(1, true)
  run.note(2, 0, :smudged(true))
  run.take_back(3, max_passes - 1)
  run.change_ink(4, max_passes - 1, :name("Mud"))
  run.number_edition(monday)
  run
}

test "a certificate fits a phone, and one page of A4 or Letter, however long its texts are" {
  set_time_limit(2m)
  (title, ink, detail) =
    each((1, 1, 0), (80, 1, 35), (80, 40, 0), (1, 18, 30), (1, 1, 85), (80, 40, 80), (80, 40, 1000))
  tab = open_certificates(wordy_run(title, ink, detail))
  tab.type("Certificates to show", "1/1, sheet 5")
  tab.resize(390, 800)
  expect not tab.overflows_horizontally(css("html"))

  // Inside margins of half an inch, A4 is this many pixels wide, and Letter this many high.
  tab.resize(697, 960)
  tab.set_printing(true)
  box = tab.bounding_box(css(".certificate"))
  expect box.y + box.height <= 960.0 and not tab.overflows_horizontally(css(".certificate"))
}
