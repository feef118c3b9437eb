import test_tabs { BrowserTab, css, open_tab }
import ./driver {
  at_door, confirm_counts, figures, go_to_new_machine, go_to_van, lay_out, load_and_sign,
  packs_in_van, press, reset_sample, step_number,
}

with test_tabs

fn levels_on_shelf_a(tab: BrowserTab) -> List<Text> {
  ["A1", "A2", "A3"].map(spiral => tab.value("Fill to in {spiral}"))
}

test "new packs stop at each spiral's level, which is remembered" {
  tab = open_tab("/")
  expect levels_on_shelf_a(tab) == ["6", "6", "6"]
  for (spiral, level) in [("A1", "0"), ("A2", "3"), ("A3", "2")] {
    tab.type("Fill to in {spiral}", level)
  }

  tab.click("Shelf D")
  tab.type("Fill to in D1", "2")
  tab.click("Shelf A")
  confirm_counts(tab)
  tab.type("Next visit date", "2027-03-04")
  expect figures(tab) == ["To pull 10", "To keep 29", "To load 28", "Short 2"]
  press(tab, "Check the van")
  lay_out(tab)
  expect step_number(tab) == "1 of 17"
  load_and_sign(tab)
  holds = tab.texts(css("tbody td:last-child"))
  expect holds[..3] == ["2 × 4 Mar", "1 × 4 Mar, 2 × 5 Mar", "2 × 5 Mar"]
  expect holds[9] == "2 × 7 Mar, 2 × 9 Mar"

  press(tab, "Start the next visit")
  expect levels_on_shelf_a(tab) == ["0", "3", "2"]
  go_to_van(tab)
  expect packs_in_van(tab) == 28
  go_to_new_machine(tab, "Library")
  expect levels_on_shelf_a(tab) == ["6", "6", "6"]
  for button in ["Route", "Choose Sample machine"] { press(tab, button) }
  reset_sample(tab)
  tab.reload()
  expect levels_on_shelf_a(tab) == ["0", "3", "2"]
}

test "changing a level takes back that shelf's tray, and nothing else" {
  tab = at_door()
  for button in ["Replan", "Count", "Shelf C confirmed"] { press(tab, button) }
  tab.type("Fill to in C2", "5")
  for button in ["Lay out", "Tray C is laid out"] { press(tab, button) }
  expect tab.is_visible("Open the door")
}
