import test_tabs { css, open_tab, wait }
import ./driver {
  add_machine, at_door, chosen, confirm_counts, days_later, door_bar, end_unsigned, figures,
  go_to_new_machine, go_to_van, lay_out, load_and_sign, prepare, press, route_list, step_number,
  van,
}

with test_tabs

test "a second machine gets what's left in the van, and the list says when each is due" {
  set_time_limit(120s)
  tab = at_door()
  load_and_sign(tab)
  go_to_new_machine(tab, "Town hall")
  confirm_counts(tab)
  tab.type("Next visit date", "2027-03-03")
  expect figures(tab) == ["To pull 0", "To keep 0", "To load 13", "Short 59"]
  press(tab, "Check the van")
  lay_out(tab)
  expect step_number(tab) == "1 of 7"
    and tab.is_visible("Load 2 into A1")
    and chosen(tab) == "Town hall"
  for _ in 0..6 { press(tab, "Read on") }
  expect tab.is_visible("Load 1 into D3")
  load_and_sign(tab)

  press(tab, "Start the next visit")
  for name in ["Works", "gym"] { add_machine(tab, name) }
  expect route_list(tab) == [
    "gym: Never visited",
    "Works: Never visited",
    "Town hall: Due Wed 3 Mar",
    "Sample machine: Due Thu 4 Mar",
  ]
  press(tab, "Choose Sample machine")
  expect tab.name_of(css(".machine")) == "The machine holds 70 packs, and its door is shut"
  go_to_van(tab)
  expect van(tab) == ["B1 2 of 02"]

  thursday = days_later(tab, 3)
  thursday.click("Route")
  expect route_list(thursday)[2..]
    == ["Town hall: Overdue, was due Wed 3 Mar", "Sample machine: Due today"]
}

test "a plan that she leaves for another machine can't load the packs that went there" {
  tab = at_door()
  go_to_new_machine(tab, "Library")
  prepare(tab)
  expect step_number(tab) == "1 of 12"
  load_and_sign(tab)
  expect figures(tab)[4] == "Loaded 54"
  for button in ["Start the next visit", "Choose Sample machine"] { press(tab, button) }
  expect tab.name_of(css(".machine")) == "The machine holds 39 packs, and its door is shut"
  expect tab.is_disabled("Next visit")
  confirm_counts(tab)
  expect tab.value("Next visit date") == "2027-03-04" and tab.is_disabled("Lay out")
  expect figures(tab) == ["To pull 10", "To keep 29", "To load 0", "Short 43"]
}

test "she's told why a name or a 21st machine is refused" {
  tab = open_tab("/")
  tab.click("Route")
  add_machine(tab, "Library")
  for (name, reason) in [
    (Text(" library "), "Another machine has that name."),
    ("  ", "Enter a name."),
    ("x".repeat(41), "A name can have up to 40 characters."),
  ] {
    add_machine(tab, name)
    press(tab, "Rename Sample machine")
    tab.type("New name", name)
    press(tab, "Save")
    expect tab.texts(css(".refusal")) == [reason, reason]
    press(tab, "Cancel")
  }

  expect route_list(tab) == ["Library: Never visited", "Sample machine: Never visited"]
  for number in 3..=21 { add_machine(tab, "Machine {number}") }
  expect route_list(tab).size == 20
    and tab.texts(css(".refusal")) == ["A route can have up to 20 machines."]
}

test "no tab can change the route during a visit, and each says why" {
  (tab, other) = (at_door(), open_tab("/"))
  other.click("Route")
  add_machine(other, "Library")
  for button in ["Open the door", "Shut it early", "Route"] { press(tab, button) }
  for each_tab in [tab, other] {
    expect each_tab.has_text(css(".locked"), "A visit is under way.")
    for button in [
      "Choose Library",
      "Rename Library",
      "Remove Library",
      "Remove Sample machine",
      "Add machine",
      "Edit the van",
    ] {
      expect each_tab.is_disabled(button)
    }
  }

  press(tab, "Close")
  expect door_bar(tab) == ["0:01", "Shut", "1:29 left"]
  end_unsigned(tab)
  press(other, "Choose Library")
  wait(1s)
  expect chosen(tab) == "Library"
}

test "Route doesn't cover the order to shut the door" {
  tab = at_door()
  for button in ["Open the door", "Route"] { press(tab, button) }
  expect tab.count(css("dialog")) == 1
  wait(90s)
  expect tab.count(css("dialog")) == 0 and tab.is_visible("Shut the door now")
}

test "staying at the chosen machine keeps her plan" {
  tab = at_door()
  for button in ["Route", "Stay at Sample machine"] { press(tab, button) }
  expect tab.count(css("dialog")) == 0 and step_number(tab) == "1 of 19"
}

test "the longest name fits a small phone" {
  set_time_limit(120s)
  (tab, name) = (open_tab("/"), "W".repeat(40))
  tab.resize(340, 640)
  go_to_new_machine(tab, name)
  expect not tab.overflows_horizontally(css("html"))
  for button in ["Route", "Rename Sample machine", "Remove {name}"] { press(tab, button) }
  for part in [".route", "dialog.confirm"] { expect not tab.overflows_horizontally(css(part)) }
}

test "names are listed in Unicode's order, and adding a machine doesn't choose it" {
  tab = open_tab("/")
  press(tab, "Route")
  for name in ["École", "Zoo", "Machine 2", "Machine 10"] { add_machine(tab, name) }
  expect tab.texts(css(".stop b")) == ["Machine 10", "Machine 2", "Sample machine", "Zoo", "École"]
  expect tab.texts(css(".stop.chosen b")) == ["Sample machine"]
  press(tab, "Close")
  expect chosen(tab) == "Sample machine"
}
