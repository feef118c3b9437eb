// What's left in the van from one visit to the next.
import test_tabs { BrowserTab, css, open_tab, wait }
import ./driver {
  at_van, days_later, go_to_van, lay_out, load_and_sign, packs_in_van, press, van, van_after_sample,
}

with test_tabs

fn is_called_a_sample(tab: BrowserTab) -> Bool { tab.has_text(css("main"), "sample delivery") }

test "the van keeps what wasn't loaded, in every tab and on later days" {
  set_time_limit(120s)
  tab = at_van()
  expect packs_in_van(tab) == 56 and is_called_a_sample(tab)
  lay_out(tab)
  load_and_sign(tab)
  press(tab, "Start the next visit")
  go_to_van(tab)
  expect van(tab) == van_after_sample and not is_called_a_sample(tab) and tab.is_disabled("Lay out")
  tab.reload()
  for same_day in [tab, open_tab("/")] {
    expect van(same_day) == van_after_sample
    same_day.close()
  }

  for is_wednesday in [false, true] {
    wait(24h)
    later = open_tab("/")
    go_to_van(later)
    expect van(later) == van_after_sample and later.count(css(".expired")) == Int(is_wednesday)
    expect later.has_text(css(".crate-b1"), "Expired on Tue 2 Mar") == is_wednesday
    later.close()
  }
}

test "a van that's edited and put back is no longer a sample" {
  tab = at_van()
  before = van(tab)
  for packs in ["5", "6"] {
    tab.type("Packs in A1 batch 1", packs)
    tab.press("enter")
  }

  tuesday = days_later(tab, 1)
  go_to_van(tuesday)
  expect van(tuesday) == before and not is_called_a_sample(tuesday)
}
