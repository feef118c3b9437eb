// Route's marks on the machines whose food won't last.
import test_tabs { BrowserTab, css }
import ./driver {
  after_two_visits, at_door, at_route, load_and_sign, move, press, refusal, reset_sample,
  route_list, save_day,
}
import ./fixtures { served }
import ./saves { open_on, two_visits }
import ./shelves { Spiral }

const needs_a_visit =
  "This machine's food has expired, so it needs a visit, which can't be put off."

test "a machine is marked for food that's dated before its due day or today, and not on that day" {
  var book = served()
  book.prepare(prep => {
    for spiral in Spiral.all { prep.set_left(spiral, 0) }
  })

  expect book.expiring_food(0, 999) is none and book.move_due_day(0, 105, 100) is none
  (use_by, today, mark) = each((105, 105, none), (104, 100, some(104)), (106, 107, some(106)))
  book.prepare(prep => prep.correct(:d3, [109, none, use_by, 108]))
  book.choose_machine(each(0, 1))
  expect book.expiring_food(0, today) == mark
  expect [1, 2, 3].all(id => book.expiring_food(id, 999) is none)
}

// Each machine that's marked for its food, and what the mark says.
fn marks(tab: BrowserTab) -> List<Text> {
  (names, notes) = (tab.texts(css(".stop:has(.expiry) b")), tab.texts(css(".expiry")))
  List.filled_by(names.size, i => "{names[i]}: {notes[i]}")
}

test "a machine is marked if a corrected count leaves it with food that won't last until it's due"
    with test_tabs {
  set_time_limit(120s)
  tab = after_two_visits()
  expect marks(tab).is_empty()
  for button in ["Close", "One fewer in A1", "One fewer in A1", "Route"] { press(tab, button) }
  move(tab, "Town hall", "2027-03-06")
  expect marks(tab).is_empty()
  for button in ["Close", "One more in A1", "One more in A1", "Route"] { press(tab, button) }
  listed: List<Text> = ["Sample machine: Due Thu 4 Mar", "Town hall: Due Sat 6 Mar"]
  marked: List<Text> = ["Town hall: Holds food with a use-by date of Fri 5 Mar, before it's due."]
  expect route_list(tab) == listed and marks(tab) == marked
  tab.reload()
  press(tab, "Route")
  expect marks(tab) == marked
  for button in ["Choose Sample machine", "Route"] { press(tab, button) }
  expect route_list(tab) == listed and marks(tab) == marked
  move(tab, "Town hall", "2027-03-05")
  expect marks(tab).is_empty()
}

test "a machine whose food has expired is marked, and Move says that it needs a visit"
    with test_tabs {
  set_time_limit(120s)
  tab = at_route(open_on(two_visits, after: 96h))
  overdue: List<Text> = [
    "Town hall: Overdue, was due Wed 3 Mar",
    "Sample machine: Overdue, was due Thu 4 Mar",
  ]
  expect route_list(tab) == overdue
  expect marks(tab) == ["Sample machine: Holds food that expired on Thu 4 Mar."]
  move(tab, "Sample machine", "2027-03-05")
  expect refusal(tab) == needs_a_visit
  expect route_list(tab) == overdue
  press(tab, "Cancel")
  move(tab, "Town hall", "2027-03-05")
  expect route_list(tab) == ["Sample machine: Overdue, was due Thu 4 Mar", "Town hall: Due today"]
}

test "after a reset brings back expired food, the visit can only be brought forward"
    with test_tabs {
  set_time_limit(120s)
  tab = at_door()
  load_and_sign(tab)
  reset_sample(tab)
  press(tab, "Route")
  marked: List<Text> = ["Sample machine: Holds food that expired on Sun 28 Feb."]
  expect route_list(tab) == ["Sample machine: Due Thu 4 Mar"] and marks(tab) == marked
  move(tab, "Sample machine", "2027-03-05")
  expect refusal(tab) == needs_a_visit and route_list(tab) == ["Sample machine: Due Thu 4 Mar"]
  save_day(tab, "2027-03-02")
  expect route_list(tab) == ["Sample machine: Due Tue 2 Mar"] and marks(tab) == marked
  move(tab, "Sample machine", "2027-03-03")
  expect refusal(tab) == needs_a_visit and route_list(tab) == ["Sample machine: Due Tue 2 Mar"]
}
