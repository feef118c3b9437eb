import test_tabs { css, open_tab }
import ./driver {
  add_machine, at_closing, at_door, chosen, figures, go_to_depot, go_to_new_machine, heading,
  load_and_sign, packs_in_van, prepare, press, record, reset_sample, route_list, sign, van,
  van_after_sample,
}

with test_tabs

test "visits are listed newest first, even one that had nothing to do" {
  tab = at_closing()
  record(tab, "4.2")
  sign(tab)
  press(tab, "Start the next visit")

  // With its two empty coils filled, the machine is full.
  tab.click("Shelf C")
  tab.click("Edit dates in C1")
  for coil in [5, 6] { tab.type("Coil {coil}", "2027-03-05") }
  tab.click("Save")
  tab.click("Shelf A")
  prepare(tab)
  expect heading(tab) == "Take the closing temperature"
  record(tab, "3")
  sign(tab)
  press(tab, "Start the next visit")

  tab.reload()
  tab.click("Records")
  expect tab.texts(css(".past .muted")) == ["Door time 0:00", "Door time 0:20"]
  tab.click(css(".past", showing: "0:20"))
  expect figures(tab)[2] == "Closed at 4.2 °C"
}

test "resetting the sample asks first, and keeps the records" {
  tab = at_closing()
  record(tab, "4.2")
  sign(tab)
  for button in ["Records", "Reset the sample", "Cancel", "Close"] { tab.click(button) }
  expect tab.is_visible("Signed off by Ada")
  reset_sample(tab)
  expect tab.name_of(css(".machine")) == "The machine holds 39 packs, and its door is shut"
  tab.click("Records")
  expect tab.count(css("dialog .past")) == 1
}

test "the sample can't be reset in the middle of a visit" {
  tab = at_door()
  press(tab, "Open the door")
  tab.click("Records")
  expect tab.is_visible("There are none yet. This browser keeps the route's last 200.")
  expect tab.is_disabled("Reset the sample")
}

test "a record keeps the name that its machine had, and outlives it" {
  tab = at_door()
  load_and_sign(tab)
  for button in ["Route", "Rename Sample machine"] { press(tab, button) }
  tab.type("New name", "Station")
  press(tab, "Save")
  expect tab.is_disabled("Remove Station")
  press(tab, "Close")
  expect chosen(tab) == "Station" and tab.texts(css(".verdict b")) == ["Sample machine"]
  press(tab, "Records")
  tab.type("Machine", "Station")
  expect tab.texts(css("dialog .past b")) == ["Sample machine"]

  for button in ["Close", "Route"] { press(tab, button) }
  add_machine(tab, "Library")
  for button in ["Remove Station", "Cancel"] { press(tab, button) }
  expect chosen(tab) == "Station"
  for button in ["Remove Station", "Remove it", "Edit the van"] { press(tab, button) }
  expect chosen(tab) == "Library" and van(tab) == van_after_sample

  press(tab, "Back to the route")
  add_machine(tab, "Sample machine")
  for button in ["Close", "Records", css("dialog .past")] { press(tab, button) }
  expect tab.texts(css(".verdict :is(h2, b)")) == ["Signed off by Ada", "Sample machine"]
  press(tab, "All visits")
  tab.type("Machine", "Sample machine")
  expect tab.count(css("dialog .past")) == 0
}

test "records are narrowed to one machine, until another tab removes it" {
  tab = at_door()
  load_and_sign(tab)
  go_to_new_machine(tab, "Library")
  prepare(tab)
  load_and_sign(tab)
  press(tab, "Records")
  tab.type("Machine", "Library")
  expect tab.texts(css("dialog .past b")) == ["Library"]
  other = open_tab("/")
  for button in ["Route", "Remove Library", "Remove it", "Close"] { press(other, button) }
  expect tab.texts(css("dialog .past b")) == ["Library", "Sample machine"]
}

test "resetting the sample replaces only the van and the chosen machine's load, and says so" {
  tab = at_door()
  load_and_sign(tab)
  go_to_new_machine(tab, "Library")
  for button in ["Records", "Reset the sample"] { press(tab, button) }
  expect tab.has_text(
    css("dialog.confirm"),
    "only the van's stock, and the load, counts and return day of Library.",
  )
  press(tab, "Reset")
  expect tab.name_of(css(".machine")) == "The machine holds 39 packs, and its door is shut"
  go_to_depot(tab)
  expect packs_in_van(tab) == 56 and tab.has_text(css("dialog"), "sample delivery")
  press(tab, "Back to the route")
  expect route_list(tab) == ["Library: Never visited", "Sample machine: Due Thu 4 Mar"]
  press(tab, "Choose Sample machine")
  expect tab.name_of(css(".machine")) == "The machine holds 70 packs, and its door is shut"
}
