import test_tabs { BrowserTab, css, open_tab, wait }
import ./driver { at_door, do_steps, door_bar, press, record, run_out_and_shut, step_number }

with test_tabs

fn drawing(tab: BrowserTab, part: Str) -> Text { tab.name_of(css("{part} .cutaway")) }

test "the first spiral is cleared and then loaded, in words and in drawings" {
  tab = at_door()
  press(tab, "Open the door")
  expect tab.texts(css(".step-title, .lines li")) == [
    "Pull 2 from A1, and move 2",
    "Slide shelf A out.",
    "Pull 2 dated Tue 2 Mar from coils 1–2.",
    "Move 2 dated Thu 4 Mar forward, from coils 3–4 to coils 1–2.",
  ]
  expect drawing(tab, ".action")
    == "A1: coil 1 2 Mar to pull, coil 2 2 Mar to pull, coil 3 4 Mar to move, coil 4 4 Mar to move"
  expect drawing(tab, ".result") == "A1: coil 1 4 Mar, coil 2 4 Mar"

  do_steps(tab, 1)
  expect tab.name_of(css(".machine")) == "The machine holds 37 packs, and its door is open"
  expect tab.texts(css(".lines li"))
    == ["Load 4 dated Fri 5 Mar into coils 3–6, behind the Thu 4 Mar pack."]
  expect tab.texts(css(".action .is-loading .date")) == ["5 Mar", "5 Mar", "5 Mar", "5 Mar"]
}

test "old packs move back, and leave gaps for earlier stock" {
  tab = at_door()
  for _ in 0..2 { tab.click("Read on") }
  expect drawing(tab, ".result") == "A2: coil 3 5 Mar, coil 4 5 Mar"
  for _ in 0..2 { tab.click("Read on") }
  expect tab.texts(css(".lines li"))
    == ["Load 6 dated Fri 5 Mar into coils 1–6, at the front.", "Slide shelf A back in."]
}

test "reading ahead costs no door time, and the plan can change until the door opens" {
  tab = at_door()

  // That is two seconds for each of 19 steps, 10 packs pulled, 15 moved and 41 loaded.
  expect tab.has_text(css(".briefing"), "about 2:50 of door time, and 1 wait with")
  tab.click("Replan")
  press(tab, "Tray A is laid out")
  tab.click("Read on")
  wait(30s)
  expect door_bar(tab) == ["0:00", "Shut", "1:30 left"]
  press(tab, "Open the door")
  expect step_number(tab) == "1 of 19" and not tab.is_visible("Replan")
}

test "going back a step doesn't reset the timer, and nor does a reload" {
  tab = at_door()
  press(tab, "Open the door")
  do_steps(tab, 2)
  wait(20_500ms)
  tab.click("Back")
  expect step_number(tab) == "2 of 19" and tab.is_visible("Already done")
  expect door_bar(tab) == ["0:22", "Open", "1:08 left"]
  expect tab.texts(css(".slot.lit > text")) == ["A1"]
  tab.close()
  wait(10s)
  again = open_tab("/")
  expect door_bar(again) == ["0:32", "Open", "0:58 left"]
  expect again.count(css(`.gauge [style*="63%"]`)) == 1
  press(again, "Next")
  expect step_number(again) == "3 of 19"
}

test "shutting the door early holds the timer, in every tab" {
  tab = at_door()
  other = open_tab("/")
  press(tab, "Open the door")
  do_steps(other, 1)
  do_steps(tab, 1)
  other.click("Shut it early")
  wait(40s)
  expect door_bar(tab) == ["0:02", "Shut", "1:28 left"]
  expect step_number(tab) == "3 of 19" and step_number(other) == "3 of 19"
}

test "packs are drawn over their coils' numbers, and an arrow joins the two coils of a move" {
  tab = at_door()
  numbers = tab.bounding_boxes(css(".action .coil")).map(box => box.x + box.width / 2.0)
  packs = tab.bounding_boxes(css(".action .date")).map(box => box.x + box.width / 2.0)
  expect packs.map(x => nearest(numbers, x)) == [1, 2, 3, 4]
  arrows = tab.bounding_boxes(css(".action .is-moving .arrow"))
  expect arrows.map(box => (nearest(numbers, box.x), nearest(numbers, box.x + box.width)))
    == [(1, 3), (2, 4)]
}

fn nearest(numbers: [F64], x: F64) -> Int {
  ((x - numbers[0]) / (numbers[1] - numbers[0])).round().to_int_clamped(-9, 9) + 1
}

fn lines(tab: BrowserTab) -> List<Text> { tab.texts(css(".lines li")) }

test "after a wait, she's told to slide the shelf out again" {
  tab = at_door()
  press(tab, "Open the door")
  do_steps(tab, 1)
  run_out_and_shut(tab)
  step_2: List<Text> = [
    "Slide shelf A out.",
    "Load 4 dated Fri 5 Mar into coils 3–6, behind the Thu 4 Mar pack.",
  ]
  expect lines(tab) == step_2
  wait(61s)
  record(tab, "4.0")
  press(tab, "Open the door")
  tab.reload()
  expect lines(tab) == step_2
  do_steps(tab, 1)
  expect step_number(tab) == "3 of 19" and not lines(tab).has("Slide shelf A out.")
}

test "wherever she reopens the door, she's told to slide a shelf out just when it's in" {
  (tab, first_pause) = (at_door(), each(0, 1))
  press(tab, "Open the door")
  var shelf_out = ""
  for done in 0..19 {
    if done % 2 == first_pause {
      for button in ["Shut it early", "Open the door"] { press(tab, button) }
      shelf_out = ""
    }

    if done % 3 == 2 {
      for button in ["Back", "Next"] { press(tab, button) }
    }

    shelf = tab.texts(css(".slot.lit > text"))[0].first_bytes(1)
    slide_out = "Slide shelf {shelf} out."
    shown = lines(tab)
    expect (shown[0] == slide_out) == (shelf_out != shelf) and not shown[1..].has(slide_out)
    shelf_out = if shown.has("Slide shelf {shelf} back in.") { "" } else { shelf }
    do_steps(tab, 1)
  }
}
