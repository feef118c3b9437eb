import test_tabs { css, open_tab, wait }
import ./driver {
  at_closing, at_door, do_steps, end_for, end_unsigned, figures, heading, prepare, press, record,
  sign, wait_left,
}
import ./saves { logbook_of }

with test_tabs

test "a whole visit is signed off, and the next starts from its load" {
  tab = at_closing()
  expect heading(tab) == "Take the closing temperature" and not tab.is_visible("Sign the record")
  record(tab, "4.2")
  tab.type("Your name", "  ")
  expect tab.is_disabled("Sign the record")
  sign(tab)
  expect tab.texts(css(".verdict > *"))
    == ["Signed off by Ada", "Sample machine", "Visited Mon 1 Mar 2027. Due back Thu 4 Mar 2027."]
  expect figures(tab)
    == ["Door time 0:20", "Openings 1", "Closed at 4.2 °C", "Pulled 10", "Loaded 41"]
  press(tab, "Start the next visit")
  expect tab.is_visible("Shelf A is right")
  expect tab.name_of(css(".machine")) == "The machine holds 70 packs, and its door is shut"
}

test "a warm closing reading blocks the signature, even after a cold one" {
  tab = at_closing()
  record(tab, "0.8")
  tab.click("Take it again")
  record(tab, "0.8")
  tab.click("Take it again")
  record(tab, "8")
  expect heading(tab) == "Keep the door shut" and not tab.is_visible("Sign the record")
  wait(61s)
  record(tab, "5.0")
  expect tab.is_visible("Sign the record")
}

test "opening the door again voids the closing reading" {
  tab = at_closing()
  record(tab, "4")
  tab.click("Back")
  for button in ["Open the door", "Next", "The door is shut"] { press(tab, button) }
  expect heading(tab) == "Take the closing temperature"
}

test "a visit that she can't finish is recorded as not signed off" {
  tab = at_door()
  press(tab, "Open the door")
  do_steps(tab, 1)
  expect not tab.is_visible("Can't finish this visit?")
  tab.click("Shut it early")
  tab.click("Can't finish this visit?")
  expect tab.is_disabled("End the visit")
  end_for(tab, "Shelf jammed")
  expect tab.is_visible("Not signed off")
    and tab.is_visible("Ended after 1 of 19 steps: Shelf jammed")
  expect figures(tab)
    == ["Door time 0:01", "Openings 1", "Closed at Not read", "Pulled 2", "Loaded 0"]
}

// Step 3 moves A2's two packs back, to make room for earlier stock that's then never loaded.
test "after a visit that ended part way, the next finds each pack in the coil where it was left" {
  tab = at_door()
  press(tab, "Open the door")
  do_steps(tab, 3)
  tab.click("Shut it early")
  end_unsigned(tab, reason: "Shelf jammed")
  expect tab.texts(css("tbody tr:nth-child(2) :is(th, td)"))
    == ["A2 Ham and cheddar", "0", "0", "2 empty, 2 × 5 Mar"]

  press(tab, "Start the next visit")
  expect tab.texts(css(".sold")) == ["0 of 6 sold", "0 of 2 sold", "0 of 0 sold"]
  expect tab.count(css(".gaps")) == 1 and tab.count(css(".spiral:nth-child(2) .gaps")) == 1
  expect tab.name_of(css(".spiral:nth-child(2) .cutaway")) == "A2: coil 3 5 Mar, coil 4 5 Mar"

  // The packs are where they have to be already, so there's nothing to move.
  prepare(tab)
  expect tab.texts(css(".step-title, .to-load")) == [
    "Load 4 into A2",
    "Load 2 dated Thu 4 Mar into coils 1–2, at the front and ahead of the Fri 5 Mar pack.",
    "Load 2 dated Sat 6 Mar into coils 5–6, behind the Fri 5 Mar pack.",
  ]
}

test "a closing reading can be signed for after exactly ten minutes" {
  tab = at_closing()
  record(tab, "4.0")
  wait(10m)
  sign(tab)
  expect tab.is_visible("Signed off by Ada")
}

test "a closing reading that's over ten minutes old is asked for again, with no wait first" {
  var tab = at_closing()
  record(tab, "4.0")
  is_closed = each(false, true)
  if is_closed { tab.close() }
  wait(601s)
  if is_closed { tab = open_tab("/") }
  expect heading(tab) == "Take the closing temperature" and not tab.is_visible("Sign the record")
  expect tab.is_visible("The last reading is over 10 minutes old, so you can't sign for it.")
  if each(true, false) {
    record(tab, "4.5")
    sign(tab)
    expect tab.is_visible("Signed off by Ada") and figures(tab)[2] == "Closed at 4.5 °C"
  } else {
    record(tab, "6.0")
    expect wait_left(tab) == "1:00"
  }
}

test "a closing reading from -10 to 50 is recorded, and none outside that" {
  set_time_limit(120s)
  tab = at_closing()
  for slip in ["-10.1", "50.1"] {
    record(tab, slip)
    expect heading(tab) == "Take the closing temperature"
    expect logbook_of(tab).visit?.door.reading is none
  }

  if each(true, false) {
    record(tab, "-10")
    expect tab.has_text(css("main"), "The closing temperature is -10.0 °C, within the limit")
    expect tab.is_visible("Sign the record")
  } else {
    record(tab, "50")
    expect tab.is_visible("50.0 °C is above the limit of 5.0 °C.") and wait_left(tab) == "1:00"
  }
}
