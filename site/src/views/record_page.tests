import test_tabs { css, open_tab }
import ../driver { edit_plan, number_edition, open_print, print_last_pass, row, sheets }

with test_tabs

test "the record numbers the best aligned sheets, and sorts the rest" {
  tab = open_tab("/")
  print_last_pass(tab)
  tab.click("Sort the edition")
  expect tab.is_visible("Draft, not yet numbered")
  number_edition(tab)
  tab.reload()

  expect tab.texts(css("#edition .pencil")) == List.filled_by(10, at => "{at + 1}/10")
  expect tab.texts(css("#edition small")) == sheets([15, 10, 5, 6, 1, 2, 12, 13, 4, 8])
  expect tab.texts(css("#pile-artists_proof small")) == sheets([9, 14])
  expect tab.texts(css("#pile-variant small")) == sheets([7])
  expect tab.texts(css("#pile-state_proof small")) == sheets([3, 11, 16])
  expect tab.texts(css("dd"))[..4] == [
    "10, numbered 1/10 to 10/10",
    "6 of 16",
    "Every pass within 0.50 mm of the marks",
    "March 1, 2027",
  ]
}

test "the record shows the paper and the makers, leaving out blanks" {
  tab = open_tab("/")
  edit_plan(tab, [("Paper", " Kozo "), ("Sheet size", "38 × 28 cm"), ("Printer", "  ")])
  edit_plan(tab, [("Publisher", "Tern Editions")])
  print_last_pass(tab)
  number_edition(tab)
  expect tab.texts(css("dt"))[4..] == ["Paper", "Sheet size", "Publisher", "Inks, in order"]
  expect tab.texts(css("dd"))[4..7] == ["Kozo", "38 × 28 cm", "Tern Editions"]
}

test "the record shows the planned inks in order, and each sheet's own" {
  tab = open_tab("/")
  open_print(tab, "Harbor Light (numbered)")
  expect tab.texts(css(".inks li")) == ["Lamplight", "Sea glass", "Cerulean", "Indigo"]
  expect row(tab, 11)[..2] == ["Variant", "5"]
  expect row(tab, 11)[5] == "Pass 3 is in Ember, not the planned Cerulean."
  ember = tab.attribute(css("tbody tr:nth-of-type(11) .swatch:nth-child(3)"), "style") else ""
  expect ember.replace(",", "").contains("212 96 63")
}

test "the table and the spreadsheet have a row for every sheet" {
  tab = open_tab("/")
  print_last_pass(tab)
  number_edition(tab)
  expect tab.count(css("tbody tr")) == 16
  notes = "Pass 4 is out of alignment. It missed pass 5."
  expect row(tab, 14)
    == ["State proof", "3", "Straw, Apricot, Verdigris, Deep teal", "1.50", "78.0", notes]

  tab.click("Download CSV")
  lines = tab.downloads()[0].text().lines()
  expect lines.size == 17
  expect lines[1].starts_with("1 of 10,")
  expect lines[14] == `State proof,3,"Straw, Apricot, Verdigris, Deep teal",1.50,78.0,` + notes
}

test "a long record has all its rows, and fits a phone" {
  tab = open_tab("/")
  tab.click("New print")
  tab.type("Title", "Moth")
  tab.type("Sheets", "60")
  for _ in 0..3 { tab.click("Remove pass 1") }
  tab.click("Start the run")
  tab.click("Print the 60 waiting")
  tab.click("Carve for pass 2…")
  tab.click("Carve the block")
  tab.click("Print the 60 waiting")
  tab.click("It's dry, so print")
  number_edition(tab)
  expect tab.count(css("tbody tr")) == 60
  tab.resize(390, 800)
  expect not tab.overflows_horizontally(css("html"))
}
