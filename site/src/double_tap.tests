// The scripts in test/ try double taps on a slow phone too.
import test_tabs { css, open_tab, wait }
import ./driver { at_door, at_van, press, step_number }
import ./saves { logbook_of }
import ./shelves { Shelf, Spiral }

with test_tabs

test "a double tap does what one tap does, on each button that confirms or removes something" {
  set_time_limit(120s)
  (once, twice) = (open_tab("/"), open_tab("/", browser: "other"))
  buttons = Shelf.all.map(shelf => "Shelf {shelf.label} is right")
    + ["Check the van"]
    + Spiral.all.map(spiral => "Remove {spiral.label} batch 1")
    + ["The van matches"]
    + Shelf.all.map(shelf => "Tray {shelf.label} is laid out")
    + ["Open the door", "Done", "Done"]
  for button in buttons {
    if button == "Check the van" {
      for tab in [once, twice] { tab.type("Next visit date", "2027-03-04") }
    }

    wait(400ms)
    once.click(button)
    twice.double_click(button)
    expect logbook_of(twice).prep == logbook_of(once).prep
      and step_number(twice) == step_number(once)
  }

  expect step_number(twice).starts_with("3 of")
}

test "Enter, pressed twice on Done, marks one step" {
  tab = at_door()
  press(tab, "Open the door")
  wait(1s)
  for _ in 0..2 {
    tab.press_in("Done", "enter")
    wait(150ms)
  }

  expect step_number(tab) == "2 of 19"
}

test "a double tap confirms only one shelf" {
  tab = open_tab("/")
  tab.double_click("Shelf A is right")
  expect tab.is_visible("Shelf B is right")
}

test "a double tap removes only one batch" {
  tab = at_van()
  wait(1s)
  tab.double_click("Remove B1 batch 1")
  expect tab.texts(css(".crate-b1 .badge")) == ["Take 4"]
}
