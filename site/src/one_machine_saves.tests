// Saves that the page made when it knew only one machine.
import test_tabs { BrowserTab, css, open_tab, wait }
import ./driver {
  do_steps, door_bar, go_to_van, heading, prepare, press, record, sign, step_number, van,
  van_after_sample, wait_left,
}
import ./saves { open_on }

with test_tabs

// The door opened 11 seconds into the test, and two steps are done.
const mid_visit: Str = embed "golden/one_machine_mid_visit.json"

// That visit, ended unsigned at 14 seconds.
const unsigned: Str = embed "golden/one_machine_unsigned.json"

test "a visit that was under way goes on, and all that it loaded comes off the van" {
  tab = open_on(mid_visit, after: 20_500ms)
  expect step_number(tab) == "3 of 19" and door_bar(tab) == ["0:09", "Open", "1:21 left"]
  do_steps(tab, 17)
  press(tab, "The door is shut")
  expect door_bar(tab)[0] == "0:27"
  record(tab, "4.0")
  sign(tab)
  press(tab, "Start the next visit")
  go_to_van(tab)
  expect van(tab) == van_after_sample
}

test "a saved van is still a sample only if she had neither confirmed nor edited it" {
  (save, first_batch, is_sample) = each(
    (Text(unsigned), "A1 6 of 06", true),
    (unsigned.replace(`"is_van_checked":false`, `"is_van_checked":true`), "A1 6 of 05", false),
    (unsigned.replace(`"count":6`, `"count":7`), "A1 7 of 05", false),
  )
  tab = open_on(save, after: 24h)
  press(tab, "Start the next visit")
  go_to_van(tab)
  expect van(tab)[0] == first_batch and tab.has_text(css("main"), "sample delivery") == is_sample
}

test "a last visit that ended unsigned is Sample machine's, and still owes its wait and check" {
  tab = open_on(unsigned, after: 23_500ms)
  expect tab.texts(css(".verdict :is(h2, b)")) == ["Not signed off", "Sample machine"]
  press(tab, "Start the next visit")
  prepare(tab)
  expect wait_left(tab) == "0:40"
  wait(40s)
  expect heading(tab) == "Check the temperature" and not tab.is_visible("Open the door")
}
