import test_tabs { css, open_tab, wait }
import ./driver { flaw_on, hanging, inks_on }

with test_tabs

test "each sheet hangs on the line of its last pass, and shows its flaw" {
  tab = open_tab("/")
  expect [0, 1, 2, 3, 4, 5, 6].map(line => hanging(tab, line))
    == ["", "", "16", "9 10 11 12 13 14 15", "1 2 3 4 5 6 7 8", "", ""]
  expect [1, 3, 7, 9, 11, 16].map(number => flaw_on(tab, number))
    == ["", "Misaligned", "Other ink", "", "Smudged", "Missed a pass"]
  expect tab.texts(css(".line header small"))
    == ["Carved away", "Carved away", "Carved away", "On the press", "Not cut yet"]
}

test "a card is drawn from what its sheet really got" {
  tab = open_tab("/")
  (straw, apricot) = ("#f6d57aff", "#ec9468ff")
  expect inks_on(tab, 16) == [straw, apricot]
  expect inks_on(tab, 7) == [straw, apricot, "#a0709bff", "#2a566dff"]
  expect tab.attribute(css("#sheet-3 .layer:nth-of-type(4)"), "transform") == "translate(3.6 -2.7)"
  expect tab.count(css(".sheet-card .thumbprint")) == 1
  expect tab.count(css("#sheet-11 .thumbprint")) == 1
}

test "a card counts down until its ink is dry" {
  set_time_limit(2m)
  tab = open_tab("/")
  expect tab.has_text(css("#sheet-1 .wet"), "20 h")
  wait(19h + 30s)
  expect tab.has_text(css("#sheet-1 .wet"), "7 min")
  wait(8m)
  expect tab.count(css("#sheet-1 .wet")) == 0
  expect tab.count(css(".wet")) == 7
}

test "damaged storage is reported, and isn't thrown away" {
  tab = open_tab("/")
  tab.store(:unsent, "shelf", "damaged")
  tab.reload()
  expect tab.has_text(css("main"), "can't be read")
  tab.click("Add a sheet")
  expect tab.stored(:unsent, "shelf.unread") == "damaged"
}

test "the block shows the surface on the press, which has less standing at each pass" {
  tab = open_tab("/")
  expect tab.attribute(css(".press .inked rect"), "mask") == "url(#surface-3)"
  expect tab.attribute(css("#sheet-16 .layer:nth-of-type(2) rect"), "mask") == "url(#surface-1)"

  // The picture's first shape is its sky, which only the first two passes print.
  sky = [0, 1, 2, 3, 4].map(
    pass => tab.attribute(css("#surface-{pass} path:first-child"), "fill") else ""
  )
  expect sky == ["white", "white", "black", "black", "black"]
}

test "clicking and typing at random never breaks the page" {
  set_time_limit(3m)
  tab = open_tab("/")
  tab.run_random_steps(120)
}

// The clicks that leave something open, and waiting for an answer.
const openings: List<List<Text>> = [
  ["Carve for pass 5…"],
  ["Take back pass 4"],
  ["Edit plan"],
  ["Move Sheet 9"],
]

// The clicks that take away something that it may be showing.
const upheavals: List<List<Text>> = [
  [
    "Edit plan",
    "Remove pass 5",
    "Save the plan",
    "Edition",
    "Number the edition…",
    "I accept the loss",
    "Number them",
  ],
  ["Print the 6 waiting", "Carve for pass 5…", "Carve the block"],
  ["More", "Delete this print…", "Delete"],
  [
    "Carve for pass 5…",
    "I accept the loss",
    "Carve the block",
    "Edition",
    "End at pass 4…",
    "Number the edition…",
    "I accept the loss",
    "Number them",
  ],
]

test "whatever is open, a tab follows what another does to its print without breaking" {
  set_time_limit(3m)
  (tab, other) = (open_tab("/"), open_tab("/"))
  for label in openings[each(0..openings.size)] { tab.click(label) }
  for label in upheavals[each(0..upheavals.size)] { other.click(label) }
  tab.press("escape")
  for it in [tab, other] { it.click("Board") }
  board = css("h1, .line header, .sheet-card")
  expect tab.texts(board) == other.texts(board)
}
