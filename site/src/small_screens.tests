// What she can see of a step with the door open, without scrolling.
import test_tabs { BoundingBox, BrowserTab, css, wait }
import ./driver { at_door, press }

with test_tabs

fn bottom(box: BoundingBox) -> F64 { box.y + box.height }

fn open_at(width: Int, height: Int) -> BrowserTab {
  tab = at_door()
  tab.resize(width, height)
  press(tab, "Open the door")
  tab
}

// They're below the timer, which is in view, and above the buttons, which are too.
fn are_in_view(tab: BrowserTab, selector: Str, height: Int) -> Bool {
  (bar, buttons) = (tab.bounding_box(css(".door-bar")), tab.bounding_box(css(".actions")))
  bar.y >= 0.0
    and bottom(tab.bounding_box("Done")) <= F64(height)
    and tab.bounding_boxes(css(selector))
      .all(box => box.y >= bottom(bar) and bottom(box) <= buttons.y)
}

test "on an ordinary phone, each of the sample's steps shows whole, and Done stays in one place" {
  set_time_limit(120s)
  (width, height) = each((390, 664), (375, 553))
  tab = open_at(width, height)
  done = tab.bounding_box("Done")
  for step in 1..=19 {
    if step == 14 { expect tab.count(css(".lines li")) == 5 }
    expect are_in_view(tab, ".step-title, .lines li", height) and tab.bounding_box("Done") == done
    expect height < 664 or are_in_view(tab, ".action .cutaway", height)
    press(tab, "Done")
  }
}

test "when the allowance runs out, The door is shut doesn't appear where Done was" {
  set_time_limit(120s)
  (width, height) = each((390, 664), (375, 553))
  tab = open_at(width, height)
  done = tab.bounding_box("Done")
  wait(90s)
  expect not tab.bounding_box("The door is shut").overlaps(done)
}
