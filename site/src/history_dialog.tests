import test_tabs { css }
import ./driver { at_closing, at_door, figures, heading, prepare, press, record, sign }

with test_tabs

test "visits are listed newest first, even one that had nothing to do" {
  tab = at_closing()
  record(tab, "4.2")
  sign(tab)
  press(tab, "Start the next visit")

  // With its two empty coils filled, the machine is full.
  tab.click("Shelf C")
  tab.click("Edit dates in C1")
  for coil in [5, 6] { tab.type("Coil {coil}", "2027-03-05") }
  tab.click("Save")
  tab.click("Shelf A")
  prepare(tab)
  expect heading(tab) == "Take the closing temperature"
  record(tab, "3")
  sign(tab)
  press(tab, "Start the next visit")

  tab.reload()
  tab.click("Records")
  expect tab.texts(css(".past .muted")) == ["Door time 0:00", "Door time 0:20"]
  tab.click(css(".past", showing: "0:20"))
  expect figures(tab)[2] == "Closed at 4.2 °C"
}

test "resetting the sample asks first, and keeps the records" {
  tab = at_closing()
  record(tab, "4.2")
  sign(tab)
  for button in ["Records", "Reset the sample", "Cancel", "Close"] { tab.click(button) }
  expect tab.is_visible("Signed off by Ada")
  for button in ["Records", "Reset the sample", "Reset"] { tab.click(button) }
  expect tab.name_of(css(".machine")) == "The machine holds 39 packs, and its door is shut"
  tab.click("Records")
  expect tab.count(css("dialog .past")) == 1
}

test "the sample can't be reset in the middle of a visit" {
  tab = at_door()
  press(tab, "Open the door")
  tab.click("Records")
  expect tab.is_visible("There are none yet. This browser keeps the last 200.")
  expect tab.is_disabled("Reset the sample")
}
