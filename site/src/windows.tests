// Stands in for two windows that save at the same moment. A test's tabs take turns and always hear
// of each other, so the other window is kept in a browser of its own, and its saves are copied
// over.
import test_tabs { BrowserTab, open_tab }

pub fn stored_shelf(tab: BrowserTab) -> Text {
  tab.stored(:unsent, "shelf") else panic("nothing was saved")
}

// Opens a window that begins with this tab's shelf, and hears no more of it.
pub fn twin_of(tab: BrowserTab) -> BrowserTab {
  twin = open_tab("/", browser: "twin {Random.below(1_000_000_000)}")
  twin.store(:unsent, "shelf", tab.stored(:unsent, "shelf"))
  twin
}

// Has the twin's latest save land on top of whatever this tab has saved.
pub fn save_over(tab: BrowserTab, twin: BrowserTab, is_heard: Bool = true) {
  tab.store(:unsent, "shelf", stored_shelf(twin), is_heard: is_heard)
}

// Has this tab and another change the same shelf at the same moment, and the other's save land
// last.
pub fn race(tab: BrowserTab, ours: fn(BrowserTab), theirs: fn(BrowserTab), is_heard: Bool = true) {
  twin = twin_of(tab)
  ours(tab)
  theirs(twin)
  save_over(tab, twin, is_heard: is_heard)
}

// Takes steps in another window, whose changes are saved without this tab hearing of them.
pub fn unheard_by(tab: BrowserTab, steps: fn(BrowserTab)) {
  race(tab, _ => {}, steps, is_heard: false)
}
