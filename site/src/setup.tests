// Saving a plan when another tab has saved since its form opened.
import test_tabs { BrowserTab, css, open_tab }
import ./driver { edit_plan, go_to_last_pass, hanging, number_edition, print_last_pass }
import ./windows { stored_shelf }

with test_tabs

test "a plan that was opened before a carving doesn't turn the block back" {
  (planning, carving) = (open_tab("/"), open_tab("/"))
  planning.click("Edit plan")
  planning.type("Title", "Heron at Dawn")
  go_to_last_pass(carving)
  planning.click("Save the plan")
  carving.reload()
  expect carving.texts(css("h1")) == ["Heron at Dawn"]
  expect carving.has_text(css(".press"), "Pass 5 of 5")
  expect hanging(carving, 4) == "1 2 3 4 5 6 7 8 9 10 12 13 14 15"
}

test "a plan that was opened before the numbering changes nothing, not even the picture" {
  (planning, numbering) = (open_tab("/"), open_tab("/"))
  planning.click("Edit plan")
  planning.click("Lighthouse")
  print_last_pass(numbering)
  number_edition(numbering)
  before = stored_shelf(numbering)
  planning.click("Save the plan")
  expect planning.is_visible("The edition has been numbered, so nothing can change.")
  expect planning.stored(:unsent, "shelf") == before
}

test "a plan that was open while another tab tightened the tolerance doesn't loosen it again" {
  (retitling, tightening) = (open_tab("/"), open_tab("/"))
  retitling.click("Edit plan")
  edit_plan(tightening, [("Tolerance, mm", "0.2")])
  retitling.type("Title", "Heron at Dawn")
  retitling.click("Save the plan")
  expect tightening.texts(css("h1")) == ["Heron at Dawn"]
  expect tightening.texts(css("#distance")) == ["0.02 mm off the marks. The limit is 0.20 mm."]
}

type Part =
  | title
  | artist
  | edition_size
  | tolerance
  | passes
  | picture
  | bat
  | artists_proofs
  | printers_proofs
  | paper
  | sheet_size
  | printer
  | publisher

fn edit_part(tab: BrowserTab, part: Part) {
  match part {
    :title => tab.type("Title", "Heron at Dawn")
    :artist => tab.type("Artist", "Ada")
    :edition_size => tab.type("Edition size", "7")
    :tolerance => tab.type("Tolerance, mm", "0.2")
    :passes => tab.type("Ink of pass 5", "Plum")
    :picture => tab.click("Lighthouse")
    :bat => tab.click("B.A.T.")
    :artists_proofs => tab.type("Artist's proofs", "2")
    :printers_proofs => tab.type("Printer's proofs", "1")
    :paper => tab.type("Paper", "Kozo")
    :sheet_size => tab.type("Sheet size", "A3")
    :printer => tab.type("Printer", "Bo")
    :publisher => tab.type("Publisher", "Tern")
  }
}

fn is_edited(tab: BrowserTab, part: Part) -> Bool {
  match part {
    :title => tab.value("Title") == "Heron at Dawn"
    :artist => tab.value("Artist") == "Ada"
    :edition_size => tab.value("Edition size") == "7"
    :tolerance => tab.value("Tolerance, mm") == "0.20"
    :passes => tab.value("Ink of pass 5") == "Plum"
    :picture => tab.attribute("Lighthouse", "aria-pressed") == "true"
    :bat => tab.is_checked("B.A.T.")
    :artists_proofs => tab.value("Artist's proofs") == "2"
    :printers_proofs => tab.value("Printer's proofs") == "1"
    :paper => tab.value("Paper") == "Kozo"
    :sheet_size => tab.value("Sheet size") == "A3"
    :printer => tab.value("Printer") == "Bo"
    :publisher => tab.value("Publisher") == "Tern"
  }
}

test "saving a plan changes the part that was edited, and keeps all that another tab saved" {
  set_time_limit(3m)
  own = Part.all[each(0..Part.all.size)]
  (tab, other) = (open_tab("/"), open_tab("/"))
  tab.click("Edit plan")
  other.click("Edit plan")
  for part in Part.all.filter(it => it != own) { edit_part(other, part) }
  other.click("Save the plan")
  edit_part(tab, own)
  tab.click("Save the plan")

  other.click("Edit plan")
  expect Part.all.filter(part => not is_edited(other, part)) == []
}

test "one tab's A/Ps are kept when another saves a P/P and a printer" {
  (tab, other) = (open_tab("/"), open_tab("/"))
  for it in [tab, other] { it.click("Edit plan") }
  edit_part(tab, :artists_proofs)
  tab.click("Save the plan")
  for part in [Part.printers_proofs, Part.printer] { edit_part(other, part) }
  other.click("Save the plan")

  tab.click("Edit plan")
  expect Part.all.filter(part => is_edited(tab, part))
    == [:artists_proofs, :printers_proofs, :printer]
}

test "a plan is refused, and stays in its form, if another tab has changed the same part" {
  (tab, other) = (open_tab("/"), open_tab("/"))
  tab.click("Edit plan")
  tab.type("Ink of pass 5", "Plum")
  other.click("Edit plan")
  other.click("Add a pass")
  other.type("Ink of pass 6", "Soot")
  other.click("Save the plan")
  before = stored_shelf(other)
  tab.click("Save the plan")
  expect tab.is_visible("Another tab has changed that part of the plan. Cancel, and edit it again.")
  expect tab.value("Ink of pass 5") == "Plum" and tab.stored(:unsent, "shelf") == before
}
