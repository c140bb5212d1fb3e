import test_tabs { BrowserTab, css, open_tab, wait }
import ./driver { enter, flaw_on, hanging, race }

with test_tabs

fn add_sheet(tab: BrowserTab) { tab.click("Add a sheet") }

fn misalign(tab: BrowserTab) { enter(tab, "Right, mm", "0.9") }

fn carve(tab: BrowserTab) {
  for label in ["Carve for pass 5…", "Carve the block"] { tab.click(label) }
}

fn notices(tab: BrowserTab) -> List<Text> { tab.texts(css(".toast span")) }

test "an offset and a new sheet that are saved at once both stay, whichever lands last" {
  set_time_limit(2m)
  tab = open_tab("/")
  if each(true, false) { race(tab, misalign, add_sheet) } else { race(tab, add_sheet, misalign) }
  wait(1m)
  for it in [tab, open_tab("/")] {
    expect hanging(it, 0) == "17" and flaw_on(it, 1) == "Misaligned" and notices(it) == []
  }
}

test "a carving and a new sheet that are saved at once both stay, whichever lands last" {
  set_time_limit(2m)
  tab = open_tab("/")
  tab.click("Print the 6 waiting")
  if each(true, false) { race(tab, carve, add_sheet) } else { race(tab, add_sheet, carve) }
  wait(1m)
  for it in [tab, open_tab("/")] {
    expect hanging(it, 0) == "17"
      and it.has_text(css(".press"), "Pass 5 of 5")
      and notices(it) == []
  }
}

test "two windows that save in turn keep both changes, with no notice" {
  (tab, other) = (open_tab("/"), open_tab("/"))
  misalign(tab)
  wait(2s)
  add_sheet(other)
  wait(1m)
  for it in [tab, other] {
    expect hanging(it, 0) == "17" and flaw_on(it, 1) == "Misaligned" and notices(it) == []
  }
}
