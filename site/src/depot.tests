// Editing the van from Route.
import test_tabs { BrowserTab, css, open_tab, wait }
import ./driver {
  add_machine, at_door, at_van, do_steps, end_unsigned, go_to_depot, go_to_van, heading, lay_out,
  load_and_sign, prepare, press, record, route_list, van, van_after_sample, wait_left,
}

with test_tabs

test "an unsigned visit takes just what it loaded from the van, and only its machine owes a check" {
  set_time_limit(120s)
  tab = open_tab("/")
  tab.click("Route")
  add_machine(tab, "Library")
  for button in ["Edit the van", "Add a batch for A1"] { press(tab, button) }
  tab.type("Packs in A1 batch 1", "3")
  tab.type("Packs in A1 batch 2", "5")
  tab.type("Use-by date of A1 batch 2", "2027-03-05")
  before = van(tab)
  expect before[..4] == ["A1 3 of 05", "A1 5 of 05", "A2 2 of 04", "A2 4 of 06"]
  for button in ["Back to the route", "Close"] { press(tab, button) }
  prepare(tab)
  press(tab, "Open the door")
  do_steps(tab, 3)
  press(tab, "Shut it early")
  end_unsigned(tab)

  press(tab, "Start the next visit")
  expect route_list(tab) == ["Sample machine: Not signed off", "Library: Never visited"]
  press(tab, "Edit the van")
  expect van(tab)[0] == "A1 4 of 05" and van(tab)[1..] == before[2..]
  for button in ["Back to the route", "Choose Library"] { press(tab, button) }
  prepare(tab)
  load_and_sign(tab)
  for button in ["Start the next visit", "Choose Sample machine"] { press(tab, button) }
  prepare(tab)

  // All that has taken her 40 presses, of a second each.
  expect wait_left(tab) == "0:20"
  wait(21s)
  expect heading(tab) == "Check the temperature" and not tab.is_visible("Open the door")
  record(tab, "4.0")
  expect tab.is_visible("Open the door")
}

test "looking at the van keeps her plan, and any edit takes it back with the van's confirmation" {
  tab = at_door()
  go_to_depot(tab)
  for button in ["Back to the route", "Close"] { press(tab, button) }
  expect tab.is_visible("Open the door")
  go_to_depot(tab)
  tab.type("Packs in A1 batch 1", each("1", "1o"))
  for key in ["enter", "escape"] { tab.press(key) }
  expect heading(tab) == "Check the van against its labels" and tab.is_disabled("Lay out")
}

test "the van can be edited while the last visit's record is showing" {
  tab = at_door()
  load_and_sign(tab)
  go_to_depot(tab)
  press(tab, "Remove A1 batch 1")
  tab.reload()
  expect tab.is_visible("Signed off by Ada")
  go_to_depot(tab)
  expect van(tab) == van_after_sample[1..]
}

test "an entry that can't be read stops her at the depot too, and is brought into view" {
  set_time_limit(120s)
  (tab, field) = (at_van(), "Packs in D1 batch 1")
  tab.resize(340, 640)
  tab.type(field, "x")
  go_to_depot(tab)
  expect tab.value(field) == "4" and not tab.overflows_horizontally(css(".route"))
  tab.type(field, "1o")
  tab.click("Packs in A1 batch 1")
  press(tab, "Back to the route")
  box = tab.bounding_box(field)
  expect tab.is_focused(field)
    and box.y >= 0.0
    and box.y + box.height <= tab.bounding_box(css(".actions")).y
  tab.type(field, "1")
  for button in ["Back to the route", "Close"] { press(tab, button) }
  expect tab.value(field) == "1"
}

fn batches_for_a3(tab: BrowserTab) -> List<Text> {
  van(tab).filter(batch => batch.starts_with("A3"))
}

test "a new batch is empty, is dated today or her return day, and outlasts a visit" {
  set_time_limit(120s)
  tab = open_tab("/")
  go_to_depot(tab)
  press(tab, "Add a batch for A3")
  expect batches_for_a3(tab) == ["A3 6 of 05", "A3 0 of 01"] and tab.count(css(".expired")) == 0
  for button in ["Back to the route", "Close"] { press(tab, button) }
  go_to_van(tab)
  press(tab, "Add a batch for A3")
  expect batches_for_a3(tab) == ["A3 6 of 05", "A3 0 of 01", "A3 0 of 04"]
  expect tab.texts(css(".crate-a3 .badge")) == ["Take 6"]
  lay_out(tab)
  load_and_sign(tab)
  go_to_depot(tab)
  expect batches_for_a3(tab) == ["A3 0 of 01", "A3 0 of 04"]
}
