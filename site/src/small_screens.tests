// What she can see of a step with the door open, without scrolling.
import test_tabs { BoundingBox, BrowserTab, css, wait }
import ./driver { at_door, press }

with test_tabs

fn bottom(box: BoundingBox) -> F64 { box.y + box.height }

fn open_at(width: Int, height: Int) -> BrowserTab {
  tab = at_door()
  tab.resize(width, height)
  press(tab, "Open the door")
  tab
}

fn are_below_timer(tab: BrowserTab, selector: Str) -> Bool {
  bar = tab.bounding_box(css(".door-bar"))
  bar.y >= 0.0 and tab.bounding_boxes(css(selector)).all(box => box.y >= bottom(bar))
}

// They're between the timer and the buttons, both of which are in view.
fn are_in_view(tab: BrowserTab, selector: Str, height: Int) -> Bool {
  buttons = tab.bounding_box(css(".actions"))
  are_below_timer(tab, selector)
    and bottom(tab.bounding_box(css(".actions .primary"))) <= F64(height)
    and tab.bounding_boxes(css(selector)).all(box => bottom(box) <= buttons.y)
}

test "on an ordinary phone, each of the sample's steps shows whole, and Done stays in one place" {
  set_time_limit(120s)
  (width, height) = each((390, 664), (375, 553), (390, 844), (1280, 800))
  tab = open_at(width, height)
  done = tab.bounding_box("Done")
  for step in 1..=19 {
    if step == 14 { expect tab.count(css(".lines li")) == 5 }
    expect are_in_view(tab, ".step-title, .lines li", height) and tab.bounding_box("Done") == done
    expect height < 664 or are_in_view(tab, ".action .cutaway", height)
    press(tab, "Done")
  }
}

test "when the allowance runs out, The door is shut doesn't appear where Done was" {
  set_time_limit(120s)
  (width, height) = each((390, 664), (375, 553))
  tab = open_at(width, height)
  done = tab.bounding_box("Done")
  wait(90s)
  expect not tab.bounding_box("The door is shut").overlaps(done)
}

test "at any size and wherever she scrolls, Done is only in view below every line of its step" {
  set_time_limit(180s)
  (width, height) = each((844, 340), (568, 260), (320, 440), (375, 553), (1280, 420))
  tab = open_at(width, height)
  for step in 1..=19 {
    expect are_below_timer(tab, ".step-title, .lines li")
    for distance in [0.0, -900.0, 60.0, 120.0] {
      if step is 1 | 4 | 14 { tab.scroll_by(css(".door-bar"), 0.0, distance) }
      buttons = tab.bounding_box(css(".actions"))
      expect tab.bounding_boxes(css(".lines li")).all(line => bottom(line) <= buttons.y)
    }

    press(tab, "Done")
  }
}

test "a step also fits with a long name, and at any step where she reopens the door" {
  set_time_limit(120s)
  (tab, height) = (at_door(), each(664, 553))
  tab.resize(if height == 664 { 390 } else { 375 }, height)
  for button in ["Route", "Rename Sample machine"] { press(tab, button) }
  tab.type("New name", "W".repeat(40))
  for button in ["Save", "Close"] { press(tab, button) }
  for _ in 1..=19 {
    // She may have scrolled while the door was shut.
    tab.scroll_by(css(".door-bar"), 0.0, 400.0)
    press(tab, "Open the door")
    expect are_in_view(tab, ".step-title, .lines li", height)
    expect height < 664 or are_in_view(tab, ".action .cutaway", height)
    press(tab, "Done")
    if tab.is_visible("Shut it early") { press(tab, "Shut it early") }
  }
}
