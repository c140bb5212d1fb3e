import json
import test_tabs { BrowserTab, css, open_tab, wait }
import ./deeds { Deed }
import ./driver {
  back_up, delete_print, enter, flaw_on, hanging, open_print, print_last_pass, restore, set_aside,
  smudge, start_print,
}
import ./run { Run }
import ./shelf { Shelf }
import ./windows { race, save_over, stored_shelf, twin_of, unheard_by }

with test_tabs

fn add_sheet(tab: BrowserTab) { tab.click("Add a sheet") }

fn misalign(tab: BrowserTab) { enter(tab, "Right, mm", "0.9") }

fn carve(tab: BrowserTab) {
  for label in ["Carve for pass 5…", "Carve the block"] { tab.click(label) }
}

fn notices(tab: BrowserTab) -> List<Text> { tab.texts(css(".toast:not([data-kind=success]) span")) }

test "an offset and a new sheet that are saved at once both stay, whichever lands last" {
  set_time_limit(2m)
  tab = open_tab("/")
  if each(true, false) { race(tab, misalign, add_sheet) } else { race(tab, add_sheet, misalign) }
  wait(1m)
  for it in [tab, open_tab("/")] {
    expect hanging(it, 0) == "17" and flaw_on(it, 1) == "Misaligned" and notices(it) == []
  }
}

test "a carving and a new sheet that are saved at once both stay, whichever lands last" {
  set_time_limit(2m)
  tab = open_tab("/")
  tab.click("Print the 6 waiting")
  if each(true, false) { race(tab, carve, add_sheet) } else { race(tab, add_sheet, carve) }
  wait(1m)
  for it in [tab, open_tab("/")] {
    expect hanging(it, 0) == "17"
      and it.has_text(css(".press"), "Pass 5 of 5")
      and notices(it) == []
  }
}

test "two windows that save in turn keep both changes, with no notice" {
  (tab, other) = (open_tab("/"), open_tab("/"))
  misalign(tab)
  wait(2s)
  add_sheet(other)
  wait(1m)
  for it in [tab, other] {
    expect hanging(it, 0) == "17" and flaw_on(it, 1) == "Misaligned" and notices(it) == []
  }
}

fn saved_runs(tab: BrowserTab) -> List<Run> {
  json.decode<Shelf>(stored_shelf(tab)).projects.map(it => it.run)
}

// A tab that has saved a shelf on which this can be done.
fn ready_for(deed: Deed) -> BrowserTab {
  tab = open_tab("/")
  if deed == :number { print_last_pass(tab) } else { add_sheet(tab) }
  tab
}

const compatible: List<(Deed, Deed)> = [
  (:add_sheet, :add_sheet),
  (:offset("0.9"), :ink("Plum")),
  (:offset("0.9"), :offset("0.9")),
  (:ink("Plum"), :remark("Foxed")),
  (:remark("Torn"), :print),
  (:keep(9, "7"), :shrink),
  (:set_aside, :carve),
  (:mark_dry, :smudge),
  (:print, :keep(9, "7")),
  (:number, :paper("Kozo")),
  (:shrink, :paper("Kozo")),
  (:begin("Moth"), :begin("Wren")),
  (:restore, :add_sheet),
]

test "changes that are saved at once end up as if they had been made in turn" {
  set_time_limit(6m)
  (ours, theirs) = compatible[each(0..compatible.size)]
  tab = ready_for(ours)
  in_turn = twin_of(tab)
  race(tab, it => ours.do_in(it), it => theirs.do_in(it))
  unheard_by(in_turn, it => theirs.do_in(it))
  ours.do_in(in_turn)
  expect saved_runs(tab) == saved_runs(in_turn)
  expect tab.texts(css("h1, .line")) == in_turn.texts(css("h1, .line")) and notices(tab) == []
}

const clashing: List<(Deed, Deed)> = [
  (:offset("0.9"), :offset("0.3")),
  (:ink("Plum"), :ink("Rust")),
  (:remark("Torn"), :remark("Foxed")),
  (:keep(9, "7"), :keep(9, "2")),
  (:keep(10, "7"), :keep(9, "7")),
  (:shrink, :keep(14, "10")),
  (:paper("Kozo"), :paper("Gampi")),
  (:print, :carve),
  (:carve, :take_back),
  (:number, :smudge),
  (:add_sheet, :delete),
  (:take_back, :add_sheet),
  (:delete, :add_sheet),
]

const lost_notice =
  "Your change to “Heron at Dusk” was lost, since another window saved at the same time. "
    + "This window now shows what's saved."

test "a change that can't stay is told of, and the other window's is left as it was saved" {
  set_time_limit(6m)
  (ours, theirs) = clashing[each(0..clashing.size)]
  tab = ready_for(ours)
  alone = twin_of(tab)
  race(tab, it => ours.do_in(it), it => theirs.do_in(it))
  theirs.do_in(alone)
  expect notices(tab) == [lost_notice] and saved_runs(tab) == saved_runs(alone)
}

test "of several changes that are wiped out, only the one that needed a yes is lost" {
  set_time_limit(2m)
  tab = open_tab("/")
  race(
    tab,
    it => for deed in [Deed.take_back, :add_sheet, :remark("Torn")] { deed.do_in(it) },
    it => set_aside(it, 2),
  )
  wait(1m)
  expect [0, 4, 6].map(line => hanging(tab, line)) == ["17", "1 3 4 5 6 7 8", "2"]
  expect tab.value("Remark") == "Torn" and notices(tab) == [lost_notice]
}

test "a new print that's wiped out is begun again, with all that was done to it" {
  set_time_limit(2m)
  tab = open_tab("/")
  twin = twin_of(tab)
  start_print(tab, "Moth")
  for label in ["Add a sheet", "Print the 17 waiting"] { tab.click(label) }
  add_sheet(twin)
  save_over(tab, twin)
  wait(1m)
  expect tab.texts(css("h1, .counts")) == ["Moth", "17 printed, 0 waiting, 0 out of the edition"]
  expect notices(tab) == []
  open_print(tab, "Heron at Dusk (pass 4 of 5)")
  expect tab.count(css(".sheet-card")) == 17
}

test "the notice of a lost change stays until it's dismissed, even after a reload" {
  tab = open_tab("/")
  race(tab, misalign, it => enter(it, "Right, mm", "0.3"))
  wait(1m)
  expect notices(tab) == [lost_notice] and tab.value("Right, mm") == "0.30"
  tab.reload()
  expect notices(tab) == [lost_notice]
  tab.click(each("OK", "Dismiss"))
  add_sheet(tab)
  tab.reload()
  wait(1m)
  expect notices(tab) == []
}

test "a change is made again once, however many windows save over one another" {
  tab = open_tab("/")
  second = twin_of(tab)
  add_sheet(tab)
  third = twin_of(tab)
  misalign(second)
  save_over(tab, second)

  // The third window has the sheet as it was first added, and saves last of all.
  smudge(third, 15)
  save_over(tab, third)
  expect hanging(tab, 0) == "17" and flaw_on(tab, 15) == "Smudged" and notices(tab) == []
}

test "a window that missed the other's save makes up for it at its next change" {
  tab = open_tab("/")
  is_prompt = each(true, false)
  twin = twin_of(tab)
  misalign(tab)
  add_sheet(twin)
  if not is_prompt { wait(2m) }
  save_over(tab, twin, is_heard: false)

  add_sheet(tab)
  expect hanging(tab, 0) == "17 18" and (flaw_on(tab, 1) == "Misaligned") == is_prompt
  expect notices(tab) == if is_prompt { [] } else { [lost_notice] }
}

test "a change never goes to another window's new print, though that was given the same id" {
  tab = open_tab("/")
  race(tab, it => start_print(it, "Moth"), it => start_print(it, "Wren"), is_heard: false)
  if each(true, false) { add_sheet(tab) } else { delete_print(tab) }
  expect notices(tab).size == 1 and notices(tab)[0].starts_with("Your change to “Moth” was lost")
  expect saved_runs(tab).map(it => "{it.plan.title} {it.sheets.size}")[..2]
    == ["Moth 16", "Wren 16"]
}

const gone_notice = "Your change to “Heron at Dusk” was lost, since that print is no longer saved."

test "a change to a print that another window has deleted is told of" {
  tab = open_tab("/")
  unheard_by(tab, delete_print)
  add_sheet(tab)
  wait(1m)
  expect notices(tab) == [gone_notice]
}

test "so is a plan or a take-back that was waiting for its last press, even after a reload" {
  set_time_limit(2m)
  last_press = each("Save the plan", "Take it off")
  tab = open_tab("/")
  if last_press == "Save the plan" {
    tab.click("Edit plan")
    tab.type("Paper", "Kozo")
  } else {
    tab.click("Take back pass 4")
  }

  unheard_by(tab, delete_print)
  tab.click(last_press)
  expect tab.count(css("dialog")) == 0 and tab.texts(css("h1")) == ["Harbor Light"]
  expect not tab.texts(css("dt")).has("Paper") and notices(tab) == [gone_notice]
  tab.reload()
  expect notices(tab) == [gone_notice]
}

test "deleting a print that another window has deleted saves nothing, and is no loss" {
  tab = open_tab("/")
  unheard_by(tab, delete_print)
  before = stored_shelf(tab)
  delete_print(tab)
  wait(1m)
  expect notices(tab) == [] and stored_shelf(tab) == before
}

test "a deletion is lost if another window has opened that print again from a backup" {
  tab = open_tab("/")
  backup = back_up(tab)
  unheard_by(tab, it => {
    delete_print(it)
    restore(it, backup)
  })

  before = stored_shelf(tab)
  delete_print(tab)
  expect notices(tab) == [lost_notice] and stored_shelf(tab) == before
}

test "a shelf that an earlier version saves gets no change twice, and the doubt is told of" {
  tab = open_tab("/")
  add_sheet(tab)
  tab.store(:unsent, "shelf", stored_shelf(tab).replace(`"stamps"`, `"dropped"`))
  expect hanging(tab, 0) == "17"
    and tab.has_text(css(".toast"), "“Heron at Dusk” may have been lost")
}
