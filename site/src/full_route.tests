// The largest logbook that the limits allow.
import json
import test_tabs { css }
import ./driver { heading, load_and_sign, prepare, press, record, route_list }
import ./fixtures { visit_and_end }
import ./logbook { Logbook }
import ./saves { open_on }

with test_tabs

fn name_of(number: Int) -> Text { "Machine {number} ".pad_end(40, fill: 'x') }

test "with 20 machines and 200 records, a check is still owed after its record has gone" {
  set_time_limit(120s)
  var book = Logbook(100)
  for number in 1..20 { expect book.add_machine(name_of(number)) is none }
  visit_and_end(edit book, 0, :abandon("Too warm"))
  for number in 0..200 { visit_and_end(edit book, 1 + number % 19, :sign_off("Ada")) }
  tab = open_on(json.encode(book))
  press(tab, "Route")
  expect route_list(tab).size == 20 and route_list(tab)[0] == "Sample machine: Not signed off"
  press(tab, "Choose Sample machine")
  prepare(tab)
  expect heading(tab) == "Check the temperature" and not tab.is_visible("Open the door")
  record(tab, "4.0")
  load_and_sign(tab)
  for button in ["Route", "Move Sample machine"] { press(tab, button) }
  tab.type("New due day", "2027-03-02")
  press(tab, "Save")
  expect route_list(tab)[19] == "Sample machine: Due Tue 2 Mar"
  press(tab, "Close")
  press(tab, "Records")
  expect tab.count(css("dialog .past")) == 200
  tab.type("Machine", "Sample machine")
  expect tab.texts(css(".past .badge")) == ["Signed off"]
}

test "on a phone, a long list of records opens at its top, where it can be narrowed" {
  set_time_limit(120s)
  var book = Logbook(100)
  expect book.add_machine(name_of(1)) is none
  for _ in 0..20 { visit_and_end(edit book, 1, :sign_off("Ada")) }
  tab = open_on(json.encode(book))
  tab.resize(340, 640)
  press(tab, "Records")
  expect tab.count(css("dialog .past")) == 20 and tab.bounding_box("Machine").y >= 0.0
  expect not tab.overflows_horizontally(css(".history"))
}
