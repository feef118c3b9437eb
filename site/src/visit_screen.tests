import json
import test_tabs { css }
import ./driver {
  at_closing, at_door, days_later, end_unsigned, heading, prepare, press, record, sign,
}
import ./logbook { Logbook }
import ./saves { open_on }
import ./shelves { Spiral }

with test_tabs

// Some of the packs in her plan are dated Thursday, which is three days on.
test "a visit can still be signed on its return day" {
  tab = days_later(at_closing(), 3)
  record(tab, "4")
  sign(tab)
  expect tab.is_visible("Signed off by Ada")
}

test "after its return day, a visit can only be ended as not signed off" {
  monday = at_closing()
  record(monday, "4")
  expect monday.is_visible("Sign the record")
  tab = days_later(monday, 4)
  expect tab.count(css(".stale")) == 1 and not tab.is_visible("Sign the record")
  end_unsigned(tab, reason: "Called away")
  expect tab.is_visible("Not signed off")
}

test "after its return day, no step has her load expired food, and the door can still be shut" {
  monday = at_door()
  press(monday, "Open the door")
  expect monday.count(css(".step")) == 1
  tab = days_later(monday, 4)
  press(tab, "The door is shut")
  expect tab.count(css(".step")) == 0 and tab.is_visible("Can't finish this visit?")
}

// Counts start at nothing sold, so this is what confirming them without looking leads to.
test "she can go back and recount when the plan has no steps" {
  tab = at_closing()
  record(tab, "4")
  sign(tab)
  press(tab, "Start the next visit")
  for button in ["Shelf C", "Edit dates in C1"] { tab.click(button) }
  for coil in [5, 6] { tab.type("Coil {coil}", "2027-03-05") }
  for button in ["Save", "Shelf A"] { tab.click(button) }
  prepare(tab)
  expect heading(tab) == "Take the closing temperature"
  for button in ["Replan", "Count"] { tab.click(button) }
  expect tab.is_visible("Shelf A is right")
}

const first_of_march = 20_878

// Each spiral that has sold out takes one step, and the rest are full of food that lasts.
fn sold_out(spirals: Int) -> Logbook {
  var book = Logbook(first_of_march)
  book.prepare(prep => {
    for place, spiral in Spiral.all {
      prep.correct(spiral, List.filled(6, first_of_march + 9))
      if place < spirals { prep.set_left(spiral, 0) }
    }
  })

  book
}

test "until the door opens, she can get back to her counts from anywhere in any plan" {
  (step_count, steps_read) = (each(0..=3), each(0..=2))
  tab = open_on(json.encode(sold_out(step_count)))
  counts = tab.texts(css("output"))
  prepare(tab)
  for button in ["Read on", "Back"] {
    for _ in 0..min(steps_read, step_count - 1) { press(tab, button) }
  }

  for button in ["Replan", "Count"] { press(tab, button) }
  expect counts.count(count => count == "0 left") == step_count
  expect tab.texts(css("output")) == counts
}
