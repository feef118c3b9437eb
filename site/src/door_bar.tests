import test_tabs { BrowserTab, css, wait }
import ./driver { at_door, door_bar, press }

with test_tabs

// That class gives the timer and the gauge their warning color.
fn warns(tab: BrowserTab) -> Bool { tab.count(css(".door-bar.low")) == 1 }

test "the bar warns of the last 15 seconds, but only while the door is open" {
  tab = at_door()
  press(tab, "Open the door")
  wait(74s)
  expect door_bar(tab) == ["1:14", "Open", "0:16 left"] and not warns(tab)
  wait(1s)
  expect door_bar(tab) == ["1:15", "Open", "0:15 left"] and warns(tab)
  press(tab, "Shut it early")
  expect door_bar(tab) == ["1:16", "Shut", "0:14 left"] and not warns(tab)
  wait(30s)
  tab.click("Open the door")
  expect door_bar(tab) == ["1:16", "Open", "0:14 left"] and warns(tab)
}
