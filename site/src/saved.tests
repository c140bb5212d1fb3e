import json
import test_tabs { BrowserTab, css, open_blank_tab, open_tab, wait }
import ./deeds { Deed }
import ./driver { back_up, delete_print, go_to_last_pass, hanging, open_print, print_last_pass }
import ./project { Project }
import ./run { Run }
import ./samples { three_colors }
import ./shelf { Shelf }
import ./windows { unheard_by }

with test_tabs

// A browser in which an earlier version of the page saved a print of three sheets.
fn earlier_visitor() -> BrowserTab {
  tab = open_blank_tab()
  tab.store(:local, "shelf", json.encode(Shelf([(:heron, Run(three_colors(), 3))])))
  tab
}

test "a shelf that an earlier version saved is moved, and goes on from there" {
  tab = earlier_visitor()
  tab.visit("/")
  tab.click("Add a sheet")
  tab.reload()
  expect tab.texts(css("h1")) == ["Study"] and hanging(tab, 0) == "1 2 3 4"
  expect tab.stored(:local, "shelf") is none
}

test "a shelf that there's no room to move is used where it is, and moved later" {
  tab = earlier_visitor()
  tab.set_storage_full(true)
  tab.visit("/")
  expect tab.stored(:unsent, "shelf") is none
  tab.set_storage_full(false)
  tab.click("Add a sheet")
  tab.reload()
  expect hanging(tab, 0) == "1 2 3 4" and tab.stored(:local, "shelf") is none
}

test "a shelf that has been moved isn't replaced by an older one" {
  tab = earlier_visitor()
  older = tab.stored(:local, "shelf") else panic("it has just been stored")
  tab.visit("/")
  tab.click("Add a sheet")
  tab.store(:local, "shelf", older)
  tab.reload()
  expect hanging(tab, 0) == "1 2 3 4" and tab.stored(:local, "shelf") == older
}

test "while a carving is unsaved, the page says so and asks before it's left" {
  tab = open_tab("/")
  tab.set_storage_full(true)
  tab.click("Add a sheet")
  tab.click("Dismiss")
  go_to_last_pass(tab)
  expect tab.has_text(css("main"), "aren't saved")
  tab.reload()
  expect tab.browser_messages() == ["Leave site?"]
}

test "an unsaved carving is in a backup, and is saved with the next change once there's room" {
  tab = open_tab("/")
  tab.set_storage_full(true)
  go_to_last_pass(tab)
  expect back_up(tab).contains(`"surface":4`)
  tab.set_storage_full(false)
  tab.click("Add a sheet")
  expect not tab.has_text(css("main"), "aren't saved")
  tab.reload()
  expect tab.browser_messages() == [] and tab.has_text(css(".press"), "Pass 5 of 5")
}

// Gives a tab that has added a sheet and couldn't save it.
fn unsaved_tab() -> BrowserTab {
  tab = open_tab("/")
  tab.click("It's dry")
  tab.set_storage_full(true)
  tab.click("Add a sheet")
  tab.set_storage_full(false)
  tab
}

fn says_out_of_date(tab: BrowserTab) -> Bool { tab.has_text(css("main"), "window is out of date") }

test "a window that couldn't save is out of date once another does, until it discards its changes" {
  set_time_limit(2m)
  (tab, other) = (unsaved_tab(), open_tab("/"))
  open_print(other, "Harbor Light (numbered)")
  expect tab.has_text(css("main"), "Deleting an old print") and not says_out_of_date(tab)
  delete_print(other)
  go_to_last_pass(other)
  tab.click("Print the 6 waiting")
  expect hanging(tab, 4) == "1 2 3 4 5 6 7 8"
  expect says_out_of_date(tab) and not tab.has_text(css("main"), "Deleting an old print")
  expect json.decode<Project>(back_up(tab)).run.sheets.size == 17

  tab.click("Discard the unsaved changes")
  expect tab.has_text(css(".press"), "Pass 5 of 5") and tab.count(css(".sheet-card")) == 16
  tab.click("Add a sheet")
  wait(1m)
  for it in [tab, other] {
    expect it.count(css(".sheet-card")) == 17 and it.count(css(".alert, .toast, #notices")) == 0
  }

  expect tab.browser_messages() == []
}

test "with one window, deleting a print to make room saves everything" {
  tab = unsaved_tab()
  open_print(tab, "Harbor Light (numbered)")
  delete_print(tab)
  expect tab.count(css(".alert")) == 0
  tab.reload()
  expect hanging(tab, 0) == "17"
}

const deeds_on_fourth_pass: List<Deed> = [
  :add_sheet,
  :offset("0.9"),
  :ink("Plum"),
  :remark("Torn"),
  :mark_dry,
  :take_back,
  :smudge,
  :keep(9, "7"),
  :set_aside,
  :print,
  :carve,
  :shrink,
  :begin("Moth"),
  :restore,
  :delete,
]

test "a window that's out of date refuses every change, whether or not it heard the other save" {
  set_time_limit(6m)
  deeds = each(deeds_on_fourth_pass, [Deed.number])
  tab = open_tab("/")
  if deeds == [:number] { print_last_pass(tab) }
  tab.set_storage_full(true)
  tab.click("Add a sheet")
  tab.set_storage_full(false)
  tab.click("Dismiss")
  if each(true, false) {
    open_tab("/").click("Add a sheet")
  } else {
    unheard_by(tab, it => it.click("Add a sheet"))
  }

  (shown, stored) = (back_up(tab), tab.stored(:unsent, "shelf"))
  for deed in deeds {
    deed.do_in(tab)
    expect tab.texts(css(".toast span")) == ["This window is out of date, so nothing was changed."]
    if tab.is_visible("Cancel") { tab.click("Cancel") }
    tab.click("Dismiss")
  }

  expect says_out_of_date(tab) and back_up(tab) == shown and tab.stored(:unsent, "shelf") == stored
}

test "a window whose shelf has been moved by another saves nothing where it won't be read" {
  tab = earlier_visitor()
  tab.set_storage_full(true)
  tab.visit("/")
  tab.set_storage_full(false)
  _ = open_tab("/")
  tab.click("Add a sheet")
  expect says_out_of_date(tab) and tab.stored(:local, "shelf") is none
  tab.click("Discard the unsaved changes")
  expect hanging(tab, 0) == "1 2 3"
}
