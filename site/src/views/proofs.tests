// The B.A.T., the A/Ps and the P/Ps, from the plan to their marks, and keeping a sheet for one.
import test_tabs { BrowserTab, css, open_tab }
import ../driver {
  back_up, contents, delete_print, edit_plan, edition_of, go_to_last_pass, keep, marks,
  number_every_series, open_check, open_early_check, print_last_pass, restore, row, sheets, smudge,
}
import ../windows { unheard_by }

with test_tabs

test "a sheet is kept for one planned kind of proof until it's released, and its card shows that" {
  tab = open_tab("/")
  expect tab.texts(css(".keeping button")) == ["Release"]
  edit_plan(tab, [("Artist's proofs", "1"), ("Printer's proofs", "1")])
  expect tab.texts(css(".keeping button")) == ["A/P", "P/P", "Release"]
  keep(tab, 9, "an A/P")
  keep(tab, 9, "a P/P")
  expect tab.texts(css(".keeping [aria-pressed=true]")) == ["P/P"]
  expect tab.texts(css("#sheet-9 .kept")) == ["Kept: P/P"] and tab.count(css(".kept")) == 1

  edit_plan(tab, [("Artist's proofs", "0"), ("Printer's proofs", "0")])
  expect tab.texts(css(".kept")) == ["Kept: P/P"]
  tab.click("Release")
  expect tab.count(css(".kept")) == 0 and tab.texts(css(".keeping button")) == ["Release"]
}

test "a sheet isn't kept for a proof that another tab has dropped from the plan" {
  tab = open_tab("/")
  edit_plan(tab, [("Artist's proofs", "1")])
  unheard_by(tab, other => edit_plan(other, [("Artist's proofs", "0")]))
  keep(tab, 9, "an A/P")
  expect tab.is_visible("The plan has no proof of that kind.") and tab.count(css(".kept")) == 0
}

test "a run that's a proof short is numbered once that's ticked, and its record says so" {
  tab = open_tab("/")
  edit_plan(tab, [("Artist's proofs", "2"), ("Printer's proofs", "1")])
  print_last_pass(tab, accepts_loss: true)
  open_check(tab)
  expect tab.is_visible("No good sheet would be left behind") and tab.is_disabled("Number them")
  expect tab.has_text(
    css("#verdict"),
    "12 good sheets for an edition of 10 and 3 proofs (1 short).",
  )
  tab.click("I accept the loss")
  tab.click("Number them")

  expect marks(tab)
    == edition_of([15, 10, 5, 6, 1, 2, 12, 13, 4, 8]) + ["A/P 1/2: 14", "A/P 2/2: 9"]
  expect tab.texts(css("dt, dd"))[..8] == [
    "Edition",
    "10, numbered 1/10 to 10/10",
    "Artist's proofs",
    "2, numbered 1/2 to 2/2",
    "Printer's proofs",
    "None (1 was planned)",
    "Other sheets",
    "4 of 16",
  ]

  expect row(tab, 11)[..2] == ["A/P 1/2", "14"]
  tab.click("Download CSV")
  expect tab.downloads()[0].text().lines()[11].starts_with("A/P 1 of 2,14,")
}

test "a check that's open when another tab changes only a proof's mark gives the new one" {
  (tab, other) = (open_tab("/"), open_tab("/"))
  edit_plan(tab, [("Artist's proofs", "2")])
  print_last_pass(tab)
  open_check(tab)
  edit_plan(other, [("Artist's proofs", "1"), ("Printer's proofs", "1")])
  expect tab.has_text(css("#redrafted"), "4 and 8, then A/P 1/1 on sheet 14, P/P 1/1 on sheet 9.")
}

test "kept sheets take their places, and it's all the same after a reload and from a backup" {
  set_time_limit(2m)
  (tab, other) = (open_tab("/"), open_tab("/", browser: "phone"))
  number_every_series(tab)
  numbered = contents(tab)
  tab.reload()
  delete_print(other)
  restore(other, back_up(tab))
  for it in [tab, other] {
    expect marks(it)
      == edition_of([10, 5, 6, 1, 2, 12, 13])
        + ["B.A.T.: 9", "A/P 1/2: 15", "A/P 2/2: 4", "P/P 1/1: 8"]
    expect it.texts(css("#pile-extra small")) == sheets([14]) and contents(it) == numbered
    expect it.is_visible("Record of an edition") and it.is_visible("Somerset Satin 300 gsm")
  }
}

test "the check names the sheets that won't be what they're kept for, and the edition comes first" {
  set_time_limit(2m)
  tab = open_tab("/")
  edit_plan(tab, [("Artist's proofs", "2")])
  for number in [3, 5, 10, 15] { keep(tab, number, "an A/P") }
  print_last_pass(tab)
  tab.click("Edition")
  expect marks(tab)
    == edition_of([5, 6, 1, 2, 12, 13, 4, 8, 14, 9]) + ["A/P 1/2: 15", "A/P 2/2: 10"]
  open_check(tab)
  named = "Kept for an A/P, but won't be marked as that:"
  expect tab.texts(css(".kept-in-vain")) == ["{named} sheets 3 and 5."]
  expect tab.is_enabled("Number them") and not tab.is_visible("I accept the loss")

  for label in ["Not yet", "Board"] { tab.click(label) }
  for number in [1, 2] { smudge(tab, number) }
  tab.click("Edition")
  expect marks(tab) == edition_of([15, 10, 5, 6, 12, 13, 4, 8, 14, 9])
  open_check(tab)
  expect tab.texts(css(".kept-in-vain")) == ["{named} sheets 3, 5, 10 and 15."]
  expect tab.is_disabled("Number them") and tab.is_visible("I accept the loss")
}

test "a tab that hasn't heard of a kept sheet numbers nothing, though the edition is the same" {
  set_time_limit(2m)
  tab = open_tab("/")
  edit_plan(tab, [("Edition size", "9"), ("Artist's proofs", "1")])
  print_last_pass(tab)
  edition = edition_of([15, 10, 5, 6, 1, 2, 12, 13, 4])
  tab.click("Edition")
  expect marks(tab) == edition + ["A/P 1/1: 8"]
  open_check(tab)
  unheard_by(tab, other => keep(other, 9, "an A/P"))
  tab.click("Number them")
  expect tab.is_visible("The draft has changed, so nothing was numbered. Check it again.")
  expect tab.is_visible("Draft, not yet numbered") and marks(tab) == edition + ["A/P 1/1: 9"]
  expect tab.texts(css("#pile-extra small")) == sheets([8, 14])
}

test "once a run is numbered, its cards show their marks in place of what they were kept for" {
  set_time_limit(2m)
  tab = open_tab("/")
  expect tab.count(css(".mark")) == 0
  number_every_series(tab)
  tab.click("Board")
  expect [10, 9, 15, 4, 8, 14, 7].map(number => tab.texts(css("#sheet-{number} .mark")).join(""))
    == ["1/7", "B.A.T.", "A/P 1/2", "A/P 2/2", "P/P 1/1", "", ""]
  expect tab.count(css(".mark")) == 11 and tab.count(css(".kept, .keeping")) == 0
  tab.click("Open sheet 15")
  expect tab.texts(css("aside .badge")) == ["A/P 1/2"]
}

test "both checks name the sheet that's kept for a B.A.T. which an early ending has no room for" {
  set_time_limit(2m)
  tab = open_tab("/")
  tab.click("Edit plan")
  tab.type("Edition size", "12")
  for label in ["B.A.T.", "Save the plan"] { tab.click(label) }
  keep(tab, 9, "the B.A.T.")
  tab.click("Carve for pass 5…")
  expect tab.texts(css("#kept-behind")) == ["Sheet 9 is kept for the B.A.T."]
  tab.click("Not yet")

  go_to_last_pass(tab, accepts_loss: true)
  open_early_check(tab)
  expect tab.has_text(css("#verdict"), "12 good sheets for an edition of 12 and 1 proof (1 short).")
  expect tab.texts(css(".kept-in-vain"))
    == ["Kept for the B.A.T., but won't be marked as that: sheet 9."]
  expect tab.is_disabled("Number them")
  for label in ["I accept the loss", "Number them"] { tab.click(label) }
  expect tab.is_visible("Record of an edition")
  expect marks(tab) == edition_of([15, 10, 5, 6, 1, 2, 12, 13, 4, 8, 14, 9])
}
