import test_tabs { css, wait }
import ./driver { at_closing, at_door, do_steps, figures, press, record, sign }

with test_tabs

test "the record has the overrun, every reading, and what each spiral now holds" {
  set_time_limit(120s)
  tab = at_door()
  press(tab, "Open the door")
  wait(99s)
  press(tab, "The door is shut")
  for reading in ["6.5", "4.5"] {
    wait(65s)
    record(tab, reading)
  }

  press(tab, "Open the door")
  do_steps(tab, 19)
  press(tab, "The door is shut")
  wait(9s)
  record(tab, "4.9")
  sign(tab)

  expect figures(tab)[..3] == ["Door time 2:00", "Openings 2", "Closed at 4.9 °C"]
  expect tab.texts(css(".log li")) == [
    "0:00 Door opened",
    "1:40 Door shut, 0:10 late",
    "2:45 6.5 °C, above the limit",
    "3:50 4.5 °C, within the limit",
    "3:51 Door opened",
    "4:11 Door shut",
    "4:20 4.9 °C, within the limit",
  ]

  // The timeline is 260 seconds long.
  whole = tab.bounding_box(css(".timeline")).width
  for (state, seconds) in [("open", 110.0), ("over", 10.0), ("shut", 140.0)] {
    width = tab.bounding_boxes(css(".timeline .is-{state}")).sum(box => box.width)
    expect (width / whole * 260.0).round() == seconds
  }

  expect tab.texts(css("tbody tr:nth-child(4) :is(th, td)"))
    == ["B1 Chicken Caesar wrap", "3", "4", "2 × 5 Mar, 4 × 6 Mar"]
  expect tab.count(css("tbody tr")) == 12
}

test "a printout has the whole record and none of the buttons" {
  set_time_limit(120s)
  tab = at_closing()
  record(tab, "4.2")
  sign(tab)
  button = each("Print", "Print this record")
  if button == "Print this record" {
    press(tab, "Start the next visit")
    for target in ["Records", css("dialog .past")] { press(tab, target) }
  }

  expect tab.is_visible(button)
  tab.set_printing(true)
  expect tab.is_visible("Signed off by Ada") and not tab.is_visible(button)
  expect tab.texts(css(".machine-name")) == ["Sample machine"]
  expect tab.texts(css(".log li")).last() == "0:20 4.2 °C, within the limit"
  expect tab.texts(css("tbody tr")).size == 12
}
