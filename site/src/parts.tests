import json
import test_tabs { BrowserTab, open_tab, wait }
import ./driver { step_number }
import ./logbook { Logbook }
import ./machine { Shelf, Spiral }
import ./prep { Prep }

with test_tabs

fn saved_prep(tab: BrowserTab) -> Prep {
  json.decode<Logbook>(tab.stored(:unsent, "logbook") else panic("nothing was saved")).prep
}

test "a double tap does what one tap does, on each button that confirms or removes something" {
  set_time_limit(120s)
  (once, twice) = (open_tab("/"), open_tab("/", browser: "other"))
  buttons = Shelf.all.map(shelf => "Shelf {shelf.label} is right")
    + ["Check the van"]
    + Spiral.all.map(spiral => "Remove {spiral.label} batch 1")
    + ["The van matches"]
    + Shelf.all.map(shelf => "Tray {shelf.label} is laid out")
    + ["Open the door", "Done", "Done"]
  for button in buttons {
    if button == "Check the van" {
      for tab in [once, twice] { tab.type("Next visit date", "2027-03-04") }
    }

    wait(400ms)
    once.click(button)
    twice.double_click(button)
    expect saved_prep(twice) == saved_prep(once) and step_number(twice) == step_number(once)
  }

  expect step_number(twice).starts_with("3 of")
}
