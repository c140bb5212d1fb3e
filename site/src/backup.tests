import test_tabs { BrowserTab, css, open_tab }
import ./driver {
  back_up, delete_print, edit_plan, go_to_last_pass, hanging, number_edition, number_every_series,
  print_last_pass, prints, restore, start_print,
}
import ./windows { save_over }

with test_tabs

fn rename(tab: BrowserTab, title: Str) { edit_plan(tab, [("Title", title)]) }

test "a backup opens in another browser, beside the prints that are there" {
  (tab, other) = (open_tab("/"), open_tab("/", browser: "phone"))
  go_to_last_pass(tab)
  delete_print(other)
  restore(other, back_up(tab))
  expect hanging(other, 4) == "1 2 3 4 5 6 7 8 9 10 12 13 14 15"
  expect prints(other) == ["Heron at Dusk (pass 5 of 5)", "Harbor Light (numbered)"]
}

test "a backup whose sheets have a pass that the block hasn't reached is turned down" {
  tab = open_tab("/")
  restore(tab, back_up(tab).replace(`"surface":3`, `"surface":2`))
  expect tab.is_visible("That file isn't a backup of a print, or it has been damaged.")
  expect tab.has_text(css(".press"), "Pass 4 of 5")
}

test "a backup in which a marked proof has been smudged is turned down" {
  set_time_limit(2m)
  tab = open_tab("/")
  number_every_series(tab)
  sound = back_up(tab)
  (before, some(fourth)) = sound.cut_text(`{"number":4,`) else panic("the run has a sheet 4")
  (start, some(rest)) = fourth.cut_text(`"is_smudged":false`) else panic("it has been printed")
  delete_print(tab)
  restore(tab, before + `{"number":4,` + start + `"is_smudged":true` + rest)
  expect tab.is_visible("That file isn't a backup of a print, or it has been damaged.")
  expect prints(tab) == ["Harbor Light (numbered)"]
  restore(tab, sound)
  expect prints(tab).size == 2
}

test "a backup is refused while its print is on the shelf, and opens once that's deleted" {
  tab = open_tab("/")
  older = back_up(tab)
  go_to_last_pass(tab)
  restore(tab, older)
  expect prints(tab) == ["Heron at Dusk (pass 5 of 5)", "Harbor Light (numbered)"]
  expect tab.is_visible(
    "This print is already here as “Heron at Dusk”, on pass 5 of 5, and the backup is on pass 4 of 5. "
      + "Deleting the print lets the backup open."
  )

  delete_print(tab)
  restore(tab, older)
  expect prints(tab) == ["Heron at Dusk (pass 4 of 5)", "Harbor Light (numbered)"]
}

test "a renamed print is the same print, and another with its title isn't" {
  (tab, other) = (open_tab("/"), open_tab("/", browser: "phone"))
  start_print(tab, "Moth")
  moth = back_up(tab)
  rename(tab, "Wren")
  restore(tab, moth)
  expect prints(tab).size == 3 and tab.has_text(css("body"), "already here as “Wren”")

  start_print(other, "Moth")
  restore(other, moth)
  expect prints(other).size == 4 and not other.has_text(css("body"), "already here")
  restore(other, moth)
  expect prints(other).size == 4 and other.has_text(css("body"), "already here as “Moth”")
}

test "a backup is refused whether it's older or newer, and says which of them is numbered" {
  (tab, other) = (open_tab("/"), open_tab("/", browser: "phone"))
  older = back_up(tab)
  print_last_pass(tab)
  number_edition(tab)
  restore(tab, older)
  expect tab.has_text(css("body"), "“Heron at Dusk”, numbered, and the backup is on pass 4 of 5.")
  restore(other, back_up(tab))
  expect other.has_text(css("body"), "on pass 4 of 5, and the backup is numbered.")
  expect prints(tab).size == 2 and prints(other).size == 2
}

test "a print that comes back from another browser, renamed, is still the same print" {
  (tab, other) = (open_tab("/"), open_tab("/", browser: "phone"))
  start_print(tab, "Moth")
  restore(other, back_up(tab))
  rename(other, "Wren")
  other.click("Print the 16 waiting")
  tab.reload()
  restore(tab, back_up(other))
  expect prints(tab).size == 3 and tab.has_text(css("body"), "already here as “Moth”")
}

test "a backup is refused even if this tab hasn't heard that another has opened it" {
  (tab, other) = (open_tab("/"), open_tab("/", browser: "phone"))
  start_print(other, "Moth")
  save_over(tab, other, is_heard: false)
  restore(tab, back_up(other))
  expect tab.has_text(css("body"), "already here as “Moth”")
  tab.reload()
  expect prints(tab).size == 3
}

// A print as the versions before identities saved it, on the shelf or in a backup.
fn earlier_print(id: Int, title: Str, artist: Str) -> Text {
  pass = `{"ink":{"name":"Red","color":{"red":200,"green":0,"blue":0}},"drying":2.0}`
  plan =
    `{"title":"TITLE","artist":"ARTIST","edition_size":1,"tolerance":0.50,"passes":[PASS,PASS]}`
  sheet = `{"number":1,"impressions":[],"is_set_aside":false,"remark":""}`
  `{"id":ID,"picture":"heron","run":{"plan":PLAN,"surface":0,"sheets":[SHEET]}}`
    .replace("ID", "{id}")
    .replace("SHEET", sheet)
    .replace("PLAN", plan.replace("PASS", pass).replace("TITLE", title).replace("ARTIST", artist))
}

test "an earlier version's prints go by title and artist, and its shelf opens even with twins" {
  tab = open_tab("/")
  twins = [1, 2].map(id => earlier_print(id, "Moth", "Ada")).join(",")
  tab.store(:unsent, "shelf", `{"next_id":3,"projects":[` + twins + "]}")
  tab.reload()
  expect prints(tab) == ["Moth (pass 1 of 2)", "Moth (pass 1 of 2)"]

  delete_print(tab)
  if each(false, true) { rename(tab, "Wren") }
  restore(tab, earlier_print(7, "Moth", "Ada"))
  expect prints(tab).size == 1 and tab.has_text(css("body"), "already here")
  restore(tab, earlier_print(2, "Moth", "Bo"))
  restore(tab, earlier_print(2, "Lark", "Ada"))
  expect prints(tab).size == 3
}
