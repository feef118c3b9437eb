// Saves that earlier releases made, when the page knew only one machine.
import test_tabs { css, wait }
import ./driver {
  do_steps, door_bar, go_to_van, heading, prepare, press, record, route_list, sign, step_number,
  van, van_after_sample, wait_left,
}
import ./saves { open_on }

with test_tabs

// The door opened 11 seconds into the test, and two steps are done.
const mid_visit: Str = embed "golden/one_machine_mid_visit.json"

// That visit, ended unsigned at 14 seconds.
const unsigned: Str = embed "golden/one_machine_unsigned.json"

test "a visit that was under way goes on, and all that it loaded comes off the van" {
  tab = open_on(mid_visit, after: 20_500ms)
  expect step_number(tab) == "3 of 19" and door_bar(tab) == ["0:09", "Open", "1:21 left"]
  do_steps(tab, 17)
  press(tab, "The door is shut")
  expect door_bar(tab)[0] == "0:27"
  record(tab, "4.0")
  sign(tab)
  press(tab, "Start the next visit")
  go_to_van(tab)
  expect van(tab) == van_after_sample
}

test "a saved van is still a sample only if she had neither confirmed nor edited it" {
  (save, first_batch, is_sample) = each(
    (Text(unsigned), "A1 6 of 06", true),
    (unsigned.replace(`"is_van_checked":false`, `"is_van_checked":true`), "A1 6 of 05", false),
    (unsigned.replace(`"count":6`, `"count":7`), "A1 7 of 05", false),
  )
  tab = open_on(save, after: 24h)
  press(tab, "Start the next visit")
  go_to_van(tab)
  expect van(tab)[0] == first_batch and tab.has_text(css("main"), "sample delivery") == is_sample
}

test "a last visit that ended unsigned is Sample machine's, and still owes its wait and check" {
  tab = open_on(unsigned, after: 23_500ms)
  expect tab.texts(css(".verdict :is(h2, b)")) == ["Not signed off", "Sample machine"]
  press(tab, "Start the next visit")
  prepare(tab)
  expect wait_left(tab) == "0:40"
  wait(40s)
  expect heading(tab) == "Check the temperature" and not tab.is_visible("Open the door")
}

// A release that had no such check saved this, after a visit that ended 12 seconds into the test.
const planned_after_unsigned: Str = embed "golden/planned_after_unsigned.json"

test "a visit that an earlier release planned, and she hasn't begun, gets the wait too" {
  tab = open_on(planned_after_unsigned, after: 42s)
  expect wait_left(tab) == "0:30" and tab.is_visible("Replan")
  wait(31s)
  record(tab, "4")
  press(tab, "Open the door")
  expect door_bar(tab) == ["0:00", "Open", "1:30 left"]
}

// A release that let her do so saved this, two days after its reading.
const signed_days_later: Str = embed "golden/signed_days_later.json"

test "a record that was already signed on an old reading stands" {
  tab = open_on(signed_days_later, after: 49h)
  expect tab.is_visible("Signed off by Ada")
  for button in ["Start the next visit", "Records"] { press(tab, button) }
  expect tab.texts(css(".past .badge")) == ["Signed off"]
  for button in ["Close", "Route"] { press(tab, button) }
  expect route_list(tab) == ["Sample machine: Due Thu 4 Mar"]
}
