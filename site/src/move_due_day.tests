// Moving a due day from Route.
import test_tabs { css, open_tab, wait }
import ./driver {
  add_machine, after_two_visits, at_route, chosen, days_later, end_unsigned, heading, load_and_sign,
  move, prepare, press, refusal, route_list, save_day, step_number, van, wait_left,
}
import ./saves { open_on, two_visits }

with test_tabs

const at_first: List<Text> = ["Town hall: Due Wed 3 Mar", "Sample machine: Due Thu 4 Mar"]
const unreadable = "Enter a date, with its day, month and four-digit year."

test "the list follows a move in every tab, and the van and the record don't" {
  set_time_limit(120s)
  tab = if each(true, false) { after_two_visits() } else { at_route(open_on(two_visits)) }
  other = at_route(open_tab("/"))
  expect route_list(tab) == at_first
  move(tab, "Sample machine", "2027-03-02")
  moved: List<Text> = ["Sample machine: Due Tue 2 Mar", "Town hall: Due Wed 3 Mar"]
  expect route_list(tab) == moved and route_list(other) == moved
  tab.reload()
  press(tab, "Route")
  expect route_list(tab) == moved and chosen(tab) == "Town hall"

  press(other, "Edit the van")
  expect van(other) == ["B1 2 of 02"]
  for button in ["Back to the route", "Close", "Records"] { press(other, button) }
  expect other.texts(css(".past .badge")) == ["Signed off", "Signed off"]
  other.type("Machine", "Sample machine")
  press(other, css("dialog .past"))
  expect other.is_visible("Visited Mon 1 Mar 2027. Due back Thu 4 Mar 2027.")

  move(tab, "Sample machine", "2027-03-01")
  expect route_list(tab) == ["Sample machine: Due today", "Town hall: Due Wed 3 Mar"]
  move(tab, "Sample machine", "2027-03-04")
  expect route_list(tab) == at_first
}

test "a record prints the day that she signed for" {
  set_time_limit(120s)
  tab = at_route(open_on(two_visits))
  move(tab, "Town hall", "2027-03-05")
  for button in ["Close", "Records"] { press(tab, button) }
  tab.type("Machine", "Town hall")
  press(tab, css("dialog .past"))
  tab.set_printing(true)
  expect tab.is_visible("Visited Mon 1 Mar 2027. Due back Wed 3 Mar 2027.")
}

test "the field starts at the present due day, and canceling changes nothing" {
  set_time_limit(120s)
  tab = after_two_visits()
  for _ in 0..2 {
    press(tab, "Move Town hall")
    expect tab.value("New due day") == "2027-03-03"
    tab.type("New due day", "2027-03-02")
    press(tab, "Cancel")
    expect route_list(tab) == at_first
  }

  move(tab, "Town hall", "2027-03-04")
  expect route_list(tab) == ["Sample machine: Due Thu 4 Mar", "Town hall: Due Thu 4 Mar"]
  press(tab, "Move Town hall")
  expect tab.value("New due day") == "2027-03-04"
}

test "an overdue machine can be moved to today, but not to a past day or an unreadable one" {
  set_time_limit(120s)
  tab = at_route(days_later(after_two_visits(), 3))
  press(tab, "Move Town hall")
  has_passed = "That day has passed. Today is Thu 4 Mar 2027."
  for (date, reason) in [
    ("2027-03-02", has_passed),
    ("", unreadable),
    ("2027-03-03", has_passed),
    ("20271-03-04", unreadable),
  ] {
    save_day(tab, date)
    expect refusal(tab) == reason
    expect route_list(tab) == ["Town hall: Overdue, was due Wed 3 Mar", "Sample machine: Due today"]
  }

  save_day(tab, "2027-03-04")
  expect route_list(tab) == ["Sample machine: Due today", "Town hall: Due today"]
  expect route_list(at_route(days_later(tab, 1)))
    == ["Sample machine: Overdue, was due Thu 4 Mar", "Town hall: Overdue, was due Thu 4 Mar"]
}

test "she's told how far a machine's food lets her put its visit off" {
  set_time_limit(120s)
  tab = after_two_visits()
  (machine, too_late, last_date, last_day) = each(
    ("Town hall", "2027-03-06", "2027-03-05", "Fri 5 Mar"),
    ("Sample machine", "2027-03-05", "2027-03-04", "Thu 4 Mar"),
  )
  move(tab, machine, too_late)
  expect route_list(tab) == at_first
  expect refusal(tab)
    == "This machine holds food with a use-by date of {last_day}, so its visit can't be put off "
      + "beyond that day."
  save_day(tab, last_date)
  expect refusal(tab) == "" and route_list(tab)[1] == "{machine}: Due {last_day}"
}

test "a move keeps a plan that she hasn't begun, and that visit then sets the due day" {
  set_time_limit(120s)
  tab = after_two_visits()
  press(tab, "Stay at Town hall")
  prepare(tab, return_day: "2027-03-06")
  press(tab, "Route")
  move(tab, "Town hall", "2027-03-02")
  expect route_list(tab)[0] == "Town hall: Due Tue 2 Mar"
  press(tab, "Close")
  expect step_number(tab) == "1 of 1" and tab.is_visible("Pull 2 from A1")
  load_and_sign(tab)
  press(tab, "Start the next visit")
  expect route_list(tab) == ["Sample machine: Due Thu 4 Mar", "Town hall: Due Sat 6 Mar"]
}

test "no tab can move a day during a visit, and a later move lifts no wait or check" {
  set_time_limit(120s)
  (tab, other) = (after_two_visits(), at_route(open_tab("/")))
  add_machine(tab, "Library")
  expect tab.is_visible("Move Town hall") and not tab.is_visible("Move Library")
  press(other, "Move Sample machine")
  press(tab, "Stay at Town hall")
  prepare(tab, return_day: "2027-03-06")
  for button in ["Open the door", "Shut it early", "Route"] { press(tab, button) }
  expect other.is_disabled("New due day") and other.is_disabled("Save")
  press(other, "Cancel")
  expect tab.is_disabled("Move Sample machine") and other.is_disabled("Move Sample machine")

  press(tab, "Close")
  end_unsigned(tab)
  press(tab, "Start the next visit")
  expect not tab.is_visible("Move Town hall")
  move(tab, "Sample machine", "2027-03-03")
  expect route_list(tab)
    == ["Town hall: Not signed off", "Library: Never visited", "Sample machine: Due Wed 3 Mar"]
  press(tab, "Stay at Town hall")
  prepare(tab, return_day: "2027-03-06")

  // Her 14 presses since the ending took a second each.
  expect wait_left(tab) == "0:46"
  wait(46s)
  expect heading(tab) == "Check the temperature" and not tab.is_visible("Open the door")
}

test "on a small phone, Move and its form fit, and a half-typed date is refused" {
  set_time_limit(120s)
  tab = at_route(open_on(two_visits))
  tab.resize(340, 640)
  press(tab, "Move Town hall")
  tab.press_in("New due day", "backspace")
  press(tab, "Save")
  expect refusal(tab) == unreadable and route_list(tab) == at_first
  for part in [".route", ".stop:first-child", ".stop:last-child"] {
    expect not tab.overflows_horizontally(css(part))
  }

  tab.focus("New due day")
  for key in "03022027".chars { tab.press("{key}") }
  press(tab, "Save")
  expect route_list(tab)[0] == "Town hall: Due Tue 2 Mar"
}
