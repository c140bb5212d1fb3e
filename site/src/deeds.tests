// Every kind of change that the page can make to the shelf, for the tests that try them all.
import json
import test_tabs { BrowserTab }
import ./driver {
  delete_print, edit_plan, enter, keep, keep_for_number, number_edition, restore, set_aside,
  set_edition_size, smudge, start_print,
}
import ./project { Project }
import ./samples { carved_twice }

pub type Deed =
  | add_sheet
  | offset(Text)
  | ink(Text)
  | remark(Text)
  | smudge
  | keep(sheet: Int, wanted: Text)
  | set_aside
  | mark_dry
  | print
  | take_back
  | carve
  | number
  | paper(Text)
  | shrink
  | begin(title: Text)
  | restore
  | delete

pub fn Deed.do_in(self, tab: BrowserTab) {
  match self {
    :add_sheet => tab.click("Add a sheet")
    :offset(text) => enter(tab, "Right, mm", text)
    :ink(name) => enter(tab, "Ink used", name)
    :remark(text) => tab.type("Remark", text)
    :smudge => smudge(tab, 15)
    :keep(sheet, wanted) => keep_for_number(tab, sheet, wanted)
    :set_aside => set_aside(tab, 2)
    :mark_dry => tab.click("It's dry")
    :print => tab.click("Print the 6 waiting")
    :take_back => for label in ["Take back pass 4", "Take it off"] { tab.click(label) }
    :carve => {
      tab.click("Carve for pass 5…")
      if tab.is_visible("I accept the loss") { tab.click("I accept the loss") }
      tab.click("Carve the block")
    }
    :number => number_edition(tab)
    :paper(name) => edit_plan(tab, [("Paper", name)])
    :shrink => set_edition_size(tab, 8)
    :begin(title) => start_print(tab, title)
    :restore => restore(tab, json.encode(Project { id: 1, picture: :heron, run: carved_twice() }))
    :delete => delete_print(tab)
  }
}
