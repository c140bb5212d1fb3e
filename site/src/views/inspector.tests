import test_tabs { BrowserTab, css, open_tab, wait }
import ../driver { drag, enter, flaw_on, hanging, inks_on, open_run, print_last_pass }
import ../plan { Plan, max_passes }
import ../samples { alike_passes, printed_run, three_colors }
import ../windows { unheard_by }

with test_tabs

test "a sheet that's clicked or dropped is opened, with its flaws" {
  tab = open_tab("/")
  tab.click(css("#sheet-3"))
  expect tab.texts(css(".flaws li")) == ["Pass 4 is out of alignment."]
  expect tab.texts(css("#distance")) == ["1.50 mm off the marks. The limit is 0.50 mm."]
  drag(tab, 12, 4)
  expect tab.texts(css("aside h2")) == ["Sheet 12"] and tab.is_visible("Good so far")
}

test "a sheet leaves the edition just past the tolerance" {
  tab = open_tab("/")
  enter(tab, "Right, mm", "-0.3")
  enter(tab, "Down, mm", "0.4")
  expect flaw_on(tab, 1) == ""
  enter(tab, "Down, mm", "0.41")
  expect flaw_on(tab, 1) == "Misaligned"
  expect tab.texts(css("#distance")) == ["0.51 mm off the marks. The limit is 0.50 mm."]
  expect tab.has_text(css(".supply"), "11 good sheets")
}

test "a click on the target notes where the pass landed" {
  tab = open_tab("/")
  tab.point_at(css(".target"), 30.0, -20.0)
  tab.pointer_down()
  tab.pointer_up()
  expect (tab.value("Right, mm"), tab.value("Down, mm")) == ("0.75", "-0.50")
  expect tab.attribute(css(".allowed"), "r") == "20"
  expect tab.attribute(css(".landed"), "cx") == "30"
  expect tab.attribute(css(".landed"), "cy") == "-20"
}

test "an entry that isn't a distance changes nothing" {
  tab = open_tab("/")
  before = tab.texts(css("#distance"))
  for entry in ["far", "21", ""] { enter(tab, "Right, mm", entry) }
  expect tab.texts(css("#distance")) == before
}

test "an offset that's refused is left as it was, and the page says what's allowed" {
  tab = open_tab("/")
  enter(tab, "Right, mm", each("25", "0.755", "1 mm"))
  expect tab.value("Right, mm") == "0.00"
  expect tab.has_text(css("body"), "takes -20 to 20 mm, to two decimal places")
}

test "a smudge on an earlier pass can be corrected, but its ink can't" {
  tab = open_tab("/")
  expect tab.is_visible("Ink used")
  tab.click("Open sheet 11")
  expect not tab.is_visible("Ink used")
  tab.click("Pass 2")
  expect tab.is_checked("Smudged")
  tab.click(css("input[type=checkbox]"))
  expect tab.texts(css(".counts")) == ["6 printed, 7 waiting, 3 out of the edition"]
}

test "each field changes its own note, and leaves the others" {
  tab = open_tab("/")
  tab.click("Open sheet 3")
  tab.click(css("input[type=checkbox]"))
  expect (tab.value("Right, mm"), tab.value("Down, mm")) == ("1.20", "-0.90")
  enter(tab, "Drying time, hours", "30")
  expect tab.texts(css(".flaws li")) == ["Pass 4 is out of alignment.", "Pass 4 is smudged."]
  enter(tab, "Down, mm", "0.8")
  expect tab.value("Right, mm") == "1.20"
  enter(tab, "Right, mm", "0.6")

  tab.reload()
  tab.click("Open sheet 3")
  expect ["Right, mm", "Down, mm", "Drying time, hours"].map(field => tab.value(field))
    == ["0.60", "0.80", "30.0"]
  expect tab.texts(css(".flaws li")) == ["Pass 4 is out of alignment.", "Pass 4 is smudged."]
}

test "an offset from a tab that hasn't heard of a smudge leaves the smudge" {
  tab = open_tab("/")
  unheard_by(tab, other => other.click(css("input[type=checkbox]")))
  expect not tab.is_checked("Smudged")
  enter(tab, "Right, mm", "0.1")
  tab.reload()
  expect tab.is_checked("Smudged") and tab.value("Right, mm") == "0.10"
  expect tab.texts(css(".counts")) == ["5 printed, 6 waiting, 5 out of the edition"]
}

// Each of a sheet's fields, with something new to enter in it.
const entries: List<(Text, Text)> = [
  ("Right, mm", "0.30"),
  ("Down, mm", "-0.40"),
  ("Drying time, hours", "30.0"),
  ("Smudged", "ticked"),
  ("Ink used", "Mud"),
  ("Color of the ink used", "#802040"),
  ("Remark", "Torn corner"),
]

fn fill(tab: BrowserTab, field: Str, text: Str) {
  if field == "Smudged" { tab.click(css("input[type=checkbox]")) } else { enter(tab, field, text) }
}

fn is_filled(tab: BrowserTab, field: Str, text: Str) -> Bool {
  if field == "Smudged" { tab.is_checked(field) } else { tab.value(field) == text }
}

test "an entry changes its own field, and keeps all that its tab hasn't heard of" {
  set_time_limit(3m)
  own = entries[each(0..entries.size)]
  tab = open_tab("/")
  unheard_by(
    tab,
    other => for it in entries.filter(entry => entry != own) { fill(other, it.0, it.1) },
  )
  fill(tab, own.0, own.1)
  tab.reload()
  expect entries.filter(it => not is_filled(tab, it.0, it.1)) == []
}

test "a click on the target changes the offset, and keeps all else that its tab hasn't heard of" {
  tab = open_tab("/")
  unheard_by(tab, other => for (field, text) in entries { fill(other, field, text) })
  tab.click(css(".target"))
  tab.reload()
  expect (tab.value("Right, mm"), tab.value("Down, mm")) == ("0.00", "0.00")
  expect entries[2..].filter(it => not is_filled(tab, it.0, it.1)) == []
}

test "saying that a sheet is dry leaves a pass that its tab hasn't heard of" {
  tab = open_tab("/")
  unheard_by(tab, other => print_last_pass(other))
  tab.click(each("It's dry", "Mark 8 dry"))
  tab.reload()
  expect tab.value("Drying time, hours") == "48.0"
}

test "a trial ink's new name keeps its color, and its new color keeps its name" {
  tab = open_tab("/")
  enter(tab, "Color of the ink used", "#802040")
  enter(tab, "Ink used", "Plum")
  expect inks_on(tab, 1).last() == "#802040ff"
  enter(tab, "Color of the ink used", "#2a566d")
  expect tab.value("Ink used") == "Plum" and flaw_on(tab, 1) == "Other ink"
}

test "a trial ink makes a variant" {
  tab = open_tab("/")
  enter(tab, "Color of the ink used", "#802040")
  expect flaw_on(tab, 1) == "Other ink" and inks_on(tab, 1).last() == "#802040ff"
  tab.click("It was the planned Deep teal")
  expect flaw_on(tab, 1) == ""
}

test "an ink's name is trimmed and then compared exactly, and a blank one changes nothing" {
  tab = open_tab("/")
  for name in [" ", " Deep teal "] {
    enter(tab, "Ink used", name)
    expect flaw_on(tab, 1) == "" and tab.is_visible("Good so far")
    if name.is_blank() { expect tab.value("Ink used") == "Deep teal" }
  }

  enter(tab, "Ink used", "deep teal")
  expect flaw_on(tab, 1) == "Other ink"
  expect tab.texts(css(".supply")) == ["11 good sheets for an edition of 10 (1 to spare)."]
}

test "a drying time can be lengthened, or cut short" {
  tab = open_tab("/")
  tab.click("Open sheet 9")
  tab.click("Print pass 4")
  enter(tab, "Drying time, hours", "30")
  expect tab.has_text(css("#sheet-9 .wet"), "30 h")
  expect tab.has_text(css("#times"), "Dry by Mar 2, 2027, 3:00")
  wait(95m)
  tab.click("It's dry")
  expect tab.value("Drying time, hours") == "1.5"
}

test "a remark that's being typed stays with its own sheet" {
  tab = open_tab("/")
  tab.type("Remark", "Torn corner")
  tab.click(css("#sheet-2"))
  expect tab.value("Remark") == ""
  tab.reload()
  expect tab.value("Remark") == "Torn corner"
}

test "on a phone, a sheet opens over the board" {
  tab = open_tab("/")
  tab.resize(390, 800)
  tab.click(css("#sheet-9"))
  tab.click("Set it aside")
  tab.click("Done")
  expect hanging(tab, 6) == "9"
  expect not tab.overflows_horizontally(css("html"))
}

// Opens a sheet that has this many passes, on a screen of this size.
fn open_sheet_with(pass_count: Size, width: Int, height: Int) -> BrowserTab {
  var run = printed_run(Plan { ..three_colors(), passes: alike_passes(pass_count, "Pink") }, 1)
  run.add_sheet()
  tab = open_run(run)
  tab.resize(width, height)
  tab.click("Open sheet 1")
  tab
}

// How many of the sheet's passes can be seen without scrolling.
fn passes_in_sight(tab: BrowserTab, height: Int) -> Int {
  panel = tab.bounding_box(css(".inspector"))
  tab.bounding_boxes(css(".inspector [role=tab]")).count(box => {
    panel.x <= box.x
      and box.x + box.width <= panel.x + panel.width + 0.5
      and 0.0 <= box.y
      and box.y + box.height <= F64(height)
  })
}

test "a sheet with seven passes shows the seventh" {
  expect passes_in_sight(open_sheet_with(7, 1366, 768), 768) == 7
}

test "on any screen, even the most passes are all in sight, with the chosen one marked" {
  set_time_limit(2m)
  (width, height) = each((1366, 768), (1024, 768), (390, 800), (320, 640))
  tab = open_sheet_with(max_passes, width, height)
  expect passes_in_sight(tab, height) == max_passes
  expect not tab.overflows_horizontally(css(".inspector [role=tablist]"))

  marked = css(".inspector [aria-selected=true]")
  expect tab.name_of(marked) == "Pass 12"
  tab.click("Pass 7")
  expect tab.name_of(marked) == "Pass 7" and passes_in_sight(tab, height) == max_passes
}

test "an entry that spoils a sheet doesn't move what's about to be clicked" {
  tab = open_tab("/")
  controls = css("aside button:not(.link), aside input, aside textarea")
  (before, top) = (tab.bounding_boxes(controls), tab.bounding_box(css("aside .print")).y)
  enter(tab, "Right, mm", "3")
  enter(tab, "Ink used", "Mud")
  expect tab.count(css(".flaws li")) == 2
  expect tab.bounding_boxes(controls).map(box => box.y - tab.bounding_box(css("aside .print")).y)
    == before.map(box => box.y - top)
}
