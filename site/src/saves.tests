// Reads and writes what the browser has saved, for the page tests.
import json
import test_tabs { BrowserTab, open_tab, wait }
import ./logbook { Logbook }

const slot = "logbook"

// The page saved this before it had Move, after signed visits to Sample machine and Town hall.
pub const two_visits: Str = embed "golden/two_visits.json"

pub fn save_of(tab: BrowserTab) -> Text? { tab.stored(:unsent, slot) }

pub fn logbook_of(tab: BrowserTab) -> Logbook {
  json.decode_saved<Logbook>(save_of(tab) else panic("nothing was saved"))
}

// The page takes it for another tab's save, if it hears of it.
pub fn put_save(tab: BrowserTab, save: Str?, is_heard: Bool = true) {
  tab.store(:unsent, slot, save, is_heard: is_heard)
}

pub fn open_on(save: Str, after: Duration = 0s) -> BrowserTab {
  tab = open_tab("/")
  put_save(tab, save, is_heard: false)
  tab.close()
  wait(after)
  open_tab("/")
}

// It starts from the same save, but in a browser of its own, so `frozen` hears nothing from it.
pub fn tab_beside(frozen: BrowserTab) -> BrowserTab {
  other = open_tab("/", browser: "other")
  put_save(other, save_of(frozen))
  other.reload()
  other
}

// The frozen tab's browser now has what the other saved, and its screen is behind.
pub fn fall_behind(frozen: BrowserTab, other: BrowserTab) {
  put_save(frozen, save_of(other), is_heard: false)
}
