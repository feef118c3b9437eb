import test_tabs { BrowserTab, css }
import ./driver { at_van, confirm_counts, days_later, heading, press }

with test_tabs

fn enter(tab: BrowserTab, field: Str, text: Str) {
  tab.type(field, text)
  tab.press("enter")
}

fn verdict(tab: BrowserTab) -> List<Text> { tab.texts(css(".crate-b1 .badge")) }

test "stock that won't last stays in the van, until its date is corrected" {
  tab = at_van()
  expect verdict(tab) == ["Take 4", "2 won't last"]
  enter(tab, "Use-by date of B1 batch 1", "2027-03-04")
  expect verdict(tab) == ["Take 4", "2 spare"]
  enter(tab, "Packs in B1 batch 2", "1")
  expect verdict(tab) == ["Take 3"]
}

test "a van that's edited after it was confirmed has to be confirmed again" {
  tab = at_van()
  press(tab, "The van matches")
  tab.click("Back")
  expect tab.is_enabled("Lay out")
  enter(tab, "Packs in B1 batch 2", "1")
  expect tab.is_disabled("Lay out")
}

test "batches can be removed and added" {
  tab = at_van()
  press(tab, "Remove B1 batch 2")
  expect verdict(tab) == ["Take 0", "2 won't last"]
  tab.click("Add a batch for B1")
  enter(tab, "Packs in B1 batch 2", "3")
  press(tab, "Remove B1 batch 1")
  expect verdict(tab) == ["Take 3"] and tab.value("Packs in B1 batch 1") == "3"
}

test "a count that makes no sense changes nothing, and an unlikely date is questioned" {
  tab = at_van()
  for count in ["-1", "100", "two", ""] {
    enter(tab, "Packs in B1 batch 2", count)
    expect verdict(tab) == ["Take 4", "2 won't last"]
  }

  enter(tab, "Use-by date of A1 batch 1", "2027-04-05")
  expect tab.is_visible("That's 35 days away. Is it right?")
}

test "a use-by date that she has matched to its label is the same the next morning" {
  tab = at_van()
  expect tab.value("Use-by date of A2 batch 1") == "2027-03-04"
  press(tab, "The van matches")
  again = days_later(tab, 1)
  confirm_counts(again)
  press(again, "Check the van")
  expect again.value("Use-by date of A2 batch 1") == "2027-03-04"
}

const on_van = "Check the van against its labels"
const on_trays = "Lay out a tray for each shelf"

fn is_marked(tab: BrowserTab, field: Str) -> Bool { tab.attribute(field, "aria-invalid") == "true" }

test "the van isn't confirmed over a count that can't be read" {
  (tab, field) = (at_van(), "Packs in B1 batch 2")
  tab.type(field, "1o")
  press(tab, "The van matches")
  expect heading(tab) == on_van and is_marked(tab, field) and tab.value(field) == "1o"
  enter(tab, field, "1")
  expect verdict(tab) == ["Take 1", "2 won't last"] and not is_marked(tab, field)
  press(tab, "The van matches")
  expect heading(tab) == on_trays
}

test "any entry that can't be read stops her, whatever else she edits, until she corrects it" {
  set_time_limit(120s)
  (field, slip, correction) = each(
    ("Packs in B1 batch 2", "", "4"),
    ("Packs in B1 batch 2", "100", "99"),
    ("Packs in A1 batch 1", "-1", "0"),
    ("Packs in D3 batch 2", "1.5", " 2 "),
    ("Use-by date of B1 batch 2", "", "2027-03-06"),
    ("Use-by date of A1 batch 1", "20271-03-06", "2027-03-07"),
  )
  tab = at_van()
  tab.type(field, slip)
  press(tab, "Add a batch for B1")
  enter(tab, "Packs in B1 batch 1", "3")
  for _ in 0..2 {
    press(tab, "The van matches")
    expect heading(tab) == on_van and tab.is_disabled("Lay out")
    expect is_marked(tab, field) and tab.is_focused(field) and tab.value(field) == slip
  }

  tab.type(field, correction)
  press(tab, "The van matches")
  expect heading(tab) == on_trays
}

test "an entry that can't be read stays with its batch, and goes with it" {
  (tab, removed) = (at_van(), each(1, 2))
  slipped = each(1, 2)
  tab.type("Packs in D3 batch {slipped}", "1o")
  for button in ["Remove D3 batch {removed}", "The van matches"] { press(tab, button) }
  if removed == slipped {
    expect heading(tab) == on_trays
  } else {
    expect heading(tab) == on_van and tab.value("Packs in D3 batch 1") == "1o"
  }
}

test "on a phone, the field that stops her is brought into view, clear of the buttons" {
  set_time_limit(120s)
  (tab, field) = (at_van(), each("Packs in A1 batch 1", "Use-by date of D1 batch 1"))
  tab.resize(340, 640)
  tab.type(field, "")
  tab.click("Packs in B3 batch 1")
  press(tab, "The van matches")
  expect heading(tab) == on_van
  box = tab.bounding_box(field)
  expect box.y >= 0.0 and box.y + box.height <= tab.bounding_box(css(".actions")).y
}

test "the list of stages isn't a way past an entry that can't be read" {
  tab = at_van()
  for button in ["The van matches", "Back"] { press(tab, button) }
  enter(tab, each("Packs in B1 batch 2", "Use-by date of B1 batch 2"), "")
  expect tab.is_disabled("Lay out")
}

test "a half-typed date stops her too, and she can type it again at once" {
  set_time_limit(120s)
  (tab, field) = (at_van(), "Use-by date of B1 batch 1")
  tab.resize(390, 740)
  tab.press_in(field, "backspace")
  press(tab, "The van matches")
  expect heading(tab) == on_van and is_marked(tab, field) and tab.is_focused(field)
  for key in "04022027".chars { tab.press("{key}") }
  expect tab.value(field) == "2027-04-02" and not is_marked(tab, field)
}
