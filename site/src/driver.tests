// Works the page and reads it back, for the page tests.
import json
import test_tabs { BrowserTab, css, open_blank_tab, open_tab, wait }
import ./plan { SheetCount }
import ./project { Project }
import ./run { Run }
import ./samples { with_promises }
import ./shelf { Shelf }

// A touch screen that's wide enough to have the chosen sheet beside the board.
pub fn open_tablet() -> BrowserTab {
  tab = open_blank_tab()
  tab.add_touch_screen()
  tab.resize(1200, 1000)
  tab.visit("/")
  tab
}

// Opens a page whose shelf has just this run.
pub fn open_run(run: Run) -> BrowserTab {
  tab = open_tab("/")
  tab.store(:unsent, "shelf", json.encode(Shelf([(:heron, run)])))
  tab.reload()
  tab
}

// `label` is as the menu has it, such as "Harbor Light (numbered)".
pub fn open_print(tab: BrowserTab, label: Str) {
  tab.click("Your prints")
  tab.click(label)
}

// The menu of prints, from top to bottom.
pub fn prints(tab: BrowserTab) -> List<Text> {
  tab.click("Your prints")
  listed = tab.texts(css("[role=menuitemradio]"))
  tab.press("escape")
  listed
}

// These sheets, as a list or a gallery names them.
pub fn sheets(numbers: [Int]) -> List<Text> { numbers.map(number => "Sheet {number}") }

// The sheets on one of the board's lines. Line 0 is the blank paper, and line 1 the first pass.
pub fn hanging(tab: BrowserTab, line: Int) -> Text {
  tab.texts(css("#line-{line} .sheet-number")).join(" ")
}

pub fn flaw_on(tab: BrowserTab, number: Int) -> Text {
  tab.texts(css("#sheet-{number} .flaw")).join("")
}

// The color of each layer that's drawn on a card.
pub fn inks_on(tab: BrowserTab, number: Int) -> List<Text> {
  layers = "#sheet-{number} .layer"
  List.filled_by(tab.count(css(layers)), at => {
    tab.attribute(css("{layers}:nth-of-type({at + 1})"), "fill") else ""
  })
}

pub fn drag(tab: BrowserTab, number: Int, line: Int) {
  tab.drag(css("#sheet-{number}"), css("#line-{line} ul"))
}

// A finger has to rest on a card to lift it.
pub fn drag_by_finger(tab: BrowserTab, number: Int, line: Int) {
  tab.finger_down(css("#sheet-{number}"), 0.0, 0.0)
  wait(900ms)
  tab.finger_move(css("#line-{line} ul"), 30.0, 30.0)
  wait(200ms)
  tab.finger_up()
}

// Prints the example's waiting sheets and carves, which leaves it on its last pass.
pub fn go_to_last_pass(tab: BrowserTab, accepts_loss: Bool = false) {
  tab.click("Print the 6 waiting")
  tab.click("Carve for pass 5…")
  if accepts_loss { tab.click("I accept the loss") }
  tab.click("Carve the block")
}

pub fn print_last_pass(tab: BrowserTab, accepts_loss: Bool = false) {
  go_to_last_pass(tab, accepts_loss: accepts_loss)
  tab.click("Print the 12 waiting")
  tab.click("It's dry, so print")
}

pub fn open_check(tab: BrowserTab) {
  tab.click("Edition")
  tab.click("Number the edition…")
}

pub fn number_edition(tab: BrowserTab) {
  open_check(tab)
  tab.click("Number them")
}

pub fn smudge(tab: BrowserTab, number: Int) {
  tab.click("Open sheet {number}")
  tab.click(css("input[type=checkbox]"))
}

// `proof` is as the button has it, such as "an A/P".
pub fn keep(tab: BrowserTab, number: Int, proof: Str) {
  tab.click("Open sheet {number}")
  tab.click("Keep for {proof}")
}

pub fn keep_for_number(tab: BrowserTab, number: Int, entry: Str) {
  tab.click("Open sheet {number}")
  enter(tab, "Keep for number", entry)
}

// Numbers the example with every series, two kept sheets, an extra and a blank sheet.
pub fn number_every_series(tab: BrowserTab) {
  tab.click("Edit plan")
  tab.type("Edition size", "7")
  tab.click("B.A.T.")
  tab.type("Artist's proofs", "2")
  tab.type("Printer's proofs", "1")
  tab.type("Paper", "Somerset Satin 300 gsm")
  tab.click("Save the plan")
  keep(tab, 9, "the B.A.T.")
  keep(tab, 15, "an A/P")
  print_last_pass(tab)
  tab.click("Add a sheet")
  number_edition(tab)
}

pub fn start_print(tab: BrowserTab, title: Str) {
  tab.click("New print")
  tab.type("Title", title)
  tab.click("Start the run")
}

pub fn delete_print(tab: BrowserTab) {
  tab.click("More")
  tab.click("Delete this print…")
  tab.click("Delete")
}

pub fn back_up(tab: BrowserTab) -> Text {
  tab.click("More")
  tab.click("Download a backup")
  tab.downloads().last()?.text() else panic("nothing was downloaded")
}

// Puts the open print back as an earlier version could save it, with each sheet kept for its
// number.
pub fn restore_with_promises(tab: BrowserTab, promises: [(Int, SheetCount)]) {
  project = json.decode<Project>(back_up(tab))
  delete_print(tab)
  restore(tab, json.encode(Project { ..project, run: with_promises(project.run, promises) }))
}

pub fn restore(tab: BrowserTab, text: Str) {
  tab.add_file("backup.json", "application/json", text)
  tab.type(css("header input[type=file]"), "backup.json")
}

pub fn enter(tab: BrowserTab, field: Str, text: Str) {
  tab.type(field, text)
  tab.press("tab")
}

pub fn set_aside(tab: BrowserTab, number: Int) {
  tab.click("Open sheet {number}")
  tab.click("Set it aside")
}

// The ways in which a sheet's fields can go while one of them still has the focus.
pub type Exit = click | tap | mouse_drag | finger_drag | other_pass | other_view | reload | hide

pub fn leave(tab: BrowserTab, exit: Exit) {
  match exit {
    :click => tab.click(css("#sheet-2"))
    :tap => tab.tap(css("#sheet-2"))
    :mouse_drag => drag(tab, 9, 4)
    :finger_drag => drag_by_finger(tab, 9, 4)
    :other_pass => tab.tap("Pass 1")
    :other_view => tab.tap("Edition")
    :reload => tab.reload()
    :hide => tab.hide()
  }
}

// Types each text in the plan's field that has this label, and saves.
pub fn edit_plan(tab: BrowserTab, entries: [(Str, Str)]) {
  tab.click("Edit plan")
  for (label, text) in entries { tab.type(label, text) }
  tab.click("Save the plan")
}

pub fn set_edition_size(tab: BrowserTab, size: Int) { edit_plan(tab, [("Edition size", "{size}")]) }

pub fn open_early_check(tab: BrowserTab) {
  for label in ["Edition", "End at pass 4…", "Number the edition…"] { tab.click(label) }
}

// The cells in a row of the record's table, counting from 1.
pub fn row(tab: BrowserTab, at: Int) -> List<Text> {
  tab.texts(css("tbody tr:nth-of-type({at}) td"))
}

// All that the draft and the record have in common, with how much of the block each pass prints.
pub fn contents(tab: BrowserTab) -> List<Text> {
  masks = ["mask", "mask path[fill=white]"].map(it => "{tab.count(css(it))}")
  tab.texts(css(".record li, .record td")) + masks
}

// Each sheet that the record shows with a mark, as in "A/P 1/2: 14".
pub fn marks(tab: BrowserTab) -> List<Text> {
  numbers = tab.texts(css(".mounted + small")).map(it => it.replace("Sheet ", ""))
  pencilled = tab.texts(css(".pencil"))
  List.filled_by(pencilled.size, at => "{pencilled[at]}: {numbers[at]}")
}

// What `marks` gives for an edition of these sheets.
pub fn edition_of(numbers: [Int]) -> List<Text> {
  List.filled_by(numbers.size, at => "{at + 1}/{numbers.size}: {numbers[at]}")
}

// Gives one of the example's sheets its last pass.
pub fn print_one(tab: BrowserTab, number: Int) {
  tab.click("Open sheet {number}")
  tab.click("Print pass 5")
  tab.click("It's dry, so print")
}
