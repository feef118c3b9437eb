import test_tabs { BrowserTab, css, open_tab, wait }
import ./driver { at_door, door_bar, press, record }
import ./saves { put_save }

with test_tabs

fn fill_in(tab: BrowserTab, allowance: Str, closed_wait: Str, warmest: Str) {
  tab.click("Limits")
  tab.type("Door allowance, in seconds", allowance)
  tab.type("Closed-door wait, in seconds", closed_wait)
  tab.type("Warmest reading allowed, in °C", warmest)
}

fn shown_limits(tab: BrowserTab) -> List<Text> { tab.texts(css("aside dd")) }

test "the visit runs by the operator's own limits" {
  tab = at_door()
  fill_in(tab, "20", "15", "3")
  tab.click("Save")
  expect shown_limits(tab) == ["0:20", "0:15", "3.0 °C"]
  expect tab.has_text(css(".briefing"), "and 8 waits")
  press(tab, "Open the door")
  wait(20s)
  press(tab, "The door is shut")
  wait(16s)
  record(tab, "4")
  expect tab.is_visible("4.0 °C is above the limit of 3.0 °C.")
}

test "limits that are out of range or half filled in aren't saved" {
  tab = open_tab("/")
  for (allowance, warmest) in [("0", "3"), ("20", "")] {
    fill_in(tab, allowance, "15", warmest)
    tab.click("Save")
    tab.click("Cancel")
    expect shown_limits(tab) == ["1:30", "1:00", "5.0 °C"]
  }
}

test "an allowance or a wait can be from 10 to 1800 seconds" {
  tab = open_tab("/")
  (allowance, closed_wait, shown) = each(("10", "1800", "0:10 30:00"), ("1800", "10", "30:00 0:10"))
  fill_in(tab, allowance, closed_wait, "5")
  tab.click("Save")
  expect tab.count(css("dialog")) == 0 and shown_limits(tab)[..2].join(" ") == shown
}

test "an allowance of 9 seconds or a wait of 1801 leaves the form open" {
  tab = open_tab("/")
  (allowance, closed_wait) = each(("9", "60"), ("90", "1801"))
  fill_in(tab, allowance, closed_wait, "5")
  tab.click("Save")
  expect tab.is_visible("Save")
  tab.click("Cancel")
  expect shown_limits(tab) == ["1:30", "1:00", "5.0 °C"]
}

test "the limits lock when the door opens, even in a form that another tab has open" {
  tab = at_door()
  other = open_tab("/")
  fill_in(other, "600", "10", "20")
  press(tab, "Open the door")
  wait(100ms)
  expect other.is_disabled("Save") and other.is_visible("These are locked until this visit ends.")
  expect door_bar(tab)[2] == "1:30 left"
}

test "she's told when a logbook that can't be read has taken the operator's limits with it" {
  tab = open_tab("/")
  fill_in(tab, "20", "15", "3")
  tab.click("Save")
  put_save(tab, "damaged")
  tab.reload()
  expect shown_limits(tab) == ["1:30", "1:00", "5.0 °C"]
  expect tab.has_text(css("main .alert"), "Enter the operator's limits again")
}
