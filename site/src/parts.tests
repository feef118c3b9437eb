import test_tabs { BrowserTab, css, open_tab, wait }
import ./driver { at_door, at_van, press, step_number }
import ./machine { Shelf, Spiral }
import ./saves { logbook_of }

with test_tabs

test "a double tap does what one tap does, on each button that confirms or removes something" {
  set_time_limit(120s)
  (once, twice) = (open_tab("/"), open_tab("/", browser: "other"))
  buttons = Shelf.all.map(shelf => "Shelf {shelf.label} is right")
    + ["Check the van"]
    + Spiral.all.map(spiral => "Remove {spiral.label} batch 1")
    + ["The van matches"]
    + Shelf.all.map(shelf => "Tray {shelf.label} is laid out")
    + ["Open the door", "Done", "Done"]
  for button in buttons {
    if button == "Check the van" {
      for tab in [once, twice] { tab.type("Next visit date", "2027-03-04") }
    }

    wait(400ms)
    once.click(button)
    twice.double_click(button)
    expect logbook_of(twice).prep == logbook_of(once).prep
      and step_number(twice) == step_number(once)
  }

  expect step_number(twice).starts_with("3 of")
}

test "Enter, pressed twice on Done, marks one step" {
  tab = at_door()
  press(tab, "Open the door")
  wait(1s)
  for _ in 0..2 {
    tab.press_in("Done", "enter")
    wait(150ms)
  }

  expect step_number(tab) == "2 of 19"
}

test "each field for a use-by date questions one that's over three weeks away, and no other" {
  tab = at_van()
  field = each("Use-by date of A1 batch 1", "Use-by date of D3 batch 2", "Coil 1", "Coil 6")
  if field.starts_with("Coil") {
    for button in ["Count", "Edit dates in A1"] { tab.click(button) }
  }

  for (date, days) in [
    ("2027-03-23", 22), ("2027-03-22", 21), ("2028-03-01", 366), ("2027-02-28", -1),
  ] {
    tab.type(field, date)
    tab.focus(if field.starts_with("Coil") { "Cancel" } else { "Back" })
    questions: List<Text> = if days > 21 { ["That's {days} days away. Is it right?"] } else { [] }
    expect tab.texts(css("small.warning")) == questions
  }
}
