// The wait and the temperature check that follow a visit that ended unsigned.
import test_tabs { BrowserTab, css, wait }
import ./driver {
  add_machine, at_door, days_later, door_bar, end_unsigned, heading, load_and_sign, prepare, press,
  record, reset_sample, route_list, run_out_and_shut, step_number, wait_left,
}

with test_tabs

fn ended_after_80_seconds() -> BrowserTab {
  tab = at_door()
  press(tab, "Open the door")
  wait(79s)
  press(tab, "Shut it early")
  end_unsigned(tab)
  tab
}

// This takes her eleven seconds.
fn prepare_next(tab: BrowserTab) {
  press(tab, "Start the next visit")
  prepare(tab)
}

test "ending a visit after a warm reading doesn't get her out of the wait" {
  tab = at_door()
  press(tab, "Open the door")
  run_out_and_shut(tab)
  press(tab, "No, it's still to do")
  wait(61s)
  record(tab, "12")
  end_unsigned(tab)
  wait(9s)
  prepare_next(tab)
  expect wait_left(tab) == "0:40" and not tab.is_visible("Open the door")
  expect tab.has_text(css(".unsigned"), "The last visit wasn't signed off")
  wait(41s)
  expect heading(tab) == "Check the temperature" and tab.is_visible("Replan")
  record(tab, "5.1")
  expect wait_left(tab) == "1:00" and not tab.is_visible("Replan")
  wait(61s)
  record(tab, "5.0")
  expect tab.has_text(css(".briefing"), "about 2:50 of door time")
  press(tab, "Open the door")
  expect door_bar(tab) == ["0:00", "Open", "1:30 left"]
  press(tab, "Shut it early")
  end_unsigned(tab)
  expect tab.texts(css(".log li")) == [
    "0:00 5.1 °C, above the limit",
    "1:01 5.0 °C, within the limit",
    "1:02 Door opened",
    "1:03 Door shut",
  ]
}

test "nothing but a reading lifts the check, and there's none after a signed visit" {
  set_time_limit(120s)
  monday = ended_after_80_seconds()
  reset_sample(monday)
  for button in ["Limits", "Save"] { monday.click(button) }
  tab = days_later(monday, 1)
  prepare(tab)
  expect heading(tab) == "Check the temperature" and not tab.is_visible("Open the door")
  for button in ["Replan", "Tray A is laid out"] { press(tab, button) }
  expect heading(tab) == "Check the temperature"
  record(tab, "4.0")
  load_and_sign(tab)
  press(tab, "Start the next visit")
  tab.click("One fewer in A1")
  prepare(tab)
  expect tab.is_visible("Open the door")
}

test "the wait is as long as the ended visit's, and the new visit's limits judge the reading" {
  tab = ended_after_80_seconds()
  prepare_next(tab)
  tab.click("Limits")
  tab.type("Closed-door wait, in seconds", "10")
  tab.type("Warmest reading allowed, in °C", "3")
  tab.click("Save")
  wait(2s)
  for button in ["Replan", "Tray A is laid out"] { press(tab, button) }
  tab.reload()
  expect wait_left(tab) == "0:45"
  expect tab.attribute(css(".ring .remaining"), "stroke-dasharray") == "750 1000"
  wait(46s)
  record(tab, "4")
  expect wait_left(tab) == "0:10" and tab.is_visible("4.0 °C is above the limit of 3.0 °C.")
}

test "a machine that's removed and added again is a new one, which owes no wait or check" {
  set_time_limit(120s)
  tab = at_door()
  for button in ["Open the door", "Done", "Shut it early"] { press(tab, button) }
  end_unsigned(tab)
  press(tab, "Route")
  add_machine(tab, "Library")
  press(tab, "Remove Sample machine")
  expect tab.has_text(css("dialog.confirm"), "any check that it owes are forgotten")
  press(tab, "Remove it")
  add_machine(tab, "Sample machine")
  expect route_list(tab) == ["Library: Never visited", "Sample machine: Never visited"]
  press(tab, "Choose Sample machine")
  prepare(tab)
  press(tab, "Open the door")
  expect door_bar(tab) == ["0:00", "Open", "1:30 left"]
  expect step_number(tab) == "1 of 12" and tab.is_visible("Load 6 into A1")
  press(tab, "Records")
  expect tab.texts(css("dialog .past :is(b, .badge)")) == ["Sample machine", "Not signed off"]
}
