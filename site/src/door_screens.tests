import test_tabs { BrowserTab, css, wait }
import ./driver { at_door, do_steps, door_bar, heading, press, record, step_number }

with test_tabs

// She has done two steps, and the door has been open for 100 seconds.
fn overdue() -> BrowserTab {
  tab = at_door()
  press(tab, "Open the door")
  do_steps(tab, 2)
  wait(98_400ms)
  tab
}

test "the steps give way on the second that the allowance is spent" {
  tab = at_door()
  press(tab, "Open the door")
  wait(89_500ms)
  expect tab.is_visible("Done")
  wait(1s)
  expect heading(tab) == "Shut the door now" and not tab.is_visible("Done")
}

test "a wait and a cold reading lead back to the same step, with the timer as it was" {
  tab = overdue()
  expect door_bar(tab) == ["1:40", "Open", "0:10 over"]
  tab.click("The door is shut")
  wait(20_500ms)
  tab.reload()
  expect tab.name_of(css("svg[role=timer]")) == "0:40 to wait" and step_number(tab) == "3 of 19"
  expect not tab.is_visible("Open the door") and not tab.is_visible("Record it")
  wait(40s)
  expect heading(tab) == "Check the temperature"
  record(tab, "5")
  press(tab, "Open the door")
  expect door_bar(tab) == ["1:40", "Open", "1:30 left"] and step_number(tab) == "3 of 19"
}

test "a warm reading means another wait, and an empty field after it" {
  tab = overdue()
  tab.click("The door is shut")
  wait(61s)
  record(tab, "5.1")
  expect tab.is_visible("5.1 °C is above the limit of 5.0 °C.")
  expect tab.name_of(css("svg[role=timer]")) == "1:00 to wait"
  wait(61s)
  expect tab.value("Temperature in °C") == ""
}

test "a reading that makes no sense isn't recorded" {
  tab = overdue()
  tab.click("The door is shut")
  wait(61s)
  for text in ["", "cold", "-40", "5.04"] {
    record(tab, text)
    expect heading(tab) == "Check the temperature"
  }
}

test "a dialog closes when the allowance runs out, with the beeps on" {
  set_time_limit(120s)
  tab = at_door()
  tab.click("Beep when time is running out")
  press(tab, "Open the door")
  tab.click("Records")
  expect tab.count(css("dialog")) == 1
  wait(91s)
  expect tab.count(css("dialog")) == 0
}

test "she's told that nothing may be sold during a wait" {
  tab = overdue()
  tab.click("The door is shut")
  expect tab.is_visible("Nothing may be sold between the count and the end of the visit.")
}
