import test_tabs { css }
import ./driver { at_van, dates_in, press }

with test_tabs

test "each lane has its new packs in their coils' places, in words and in the drawing" {
  tab = at_van()
  press(tab, "The van matches")
  expect tab.is_focused(css("#heading"))
  expect tab.texts(css(".lane-a2 p"))
    == ["2 dated Thu 4 Mar, for coils 1–2", "2 dated Sat 6 Mar, for coils 5–6"]
  expect dates_in(tab, ".lane-a2") == ["4 Mar", "4 Mar", "6 Mar", "6 Mar"]
  expect tab.texts(css(".lane-a2 .place:has(.gap) .number")) == ["3", "4"]
  press(tab, "Tray A is laid out")
  expect tab.texts(css(".lane-b3 p")) == ["Nothing to load"]
}

test "a reload comes back to the next tray, and a new date starts the trays again" {
  tab = at_van()
  press(tab, "The van matches")
  press(tab, "Tray A is laid out")
  tab.reload()
  expect tab.is_visible("Tray B is laid out")
  tab.click("Next visit")
  tab.type("Next visit date", "2027-03-05")
  tab.click("Lay out")
  expect tab.is_visible("Tray A is laid out")
}
