// The example in README.md, press for press.
import test_tabs { css, open_tab }
import ./driver { drag, edition_of, enter, flaw_on, marks }

with test_tabs

test "Heron at Dusk goes from a first visit to its certificates as the README says" {
  set_time_limit(2m)
  tab = open_tab("/")
  expect tab.texts(css(".counts")) == ["6 printed, 6 waiting, 4 out of the edition"]

  tab.click("Edit plan")
  tab.type("Edition size", "8")
  for field in ["Artist's proofs", "Printer's proofs"] { tab.type(field, "1") }
  for label in ["B.A.T.", "Save the plan"] { tab.click(label) }
  expect tab.is_visible("12 good sheets for an edition of 8 and 3 proofs (1 to spare).")

  expect tab.texts(css("#line-4 h3")) == ["4. Deep teal"]
  drag(tab, 9, 4)
  tab.click("Print the 5 waiting")
  expect tab.texts(css(".counts")) == ["12 printed, 0 waiting, 4 out of the edition"]

  tab.click(css("#sheet-2"))
  enter(tab, "Right, mm", "0.9")
  expect flaw_on(tab, 2) == "Misaligned"
  expect tab.is_visible("11 good sheets for an edition of 8 and 3 proofs (none to spare).")

  tab.click("Carve for pass 5…")
  expect tab.is_visible("No good sheet would be left behind")
  for label in ["Carve the block", "Print the 11 waiting", "It's dry, so print"] {
    tab.click(label)
  }

  tab.click("Sort the edition")
  expect marks(tab)
    == edition_of([15, 10, 5, 6, 1, 12, 13, 4]) + ["B.A.T.: 8", "A/P 1/1: 14", "P/P 1/1: 9"]
  for label in ["Number the edition…", "Number them"] { tab.click(label) }
  expect tab.is_visible("Print the record") and tab.is_visible("Download CSV")

  tab.click("Certificates")
  expect tab.is_visible("Print all 11 certificates")
  counts = "8 in the edition, 1 approved proof (B.A.T.), 1 artist's proof (A/P), "
    + "1 printer's proof (P/P), 1 variant, 4 state proofs, 16 in all"
  expect tab.texts(css(".copies li")).join(", ") == List.filled(11, counts).join(", ")
}
