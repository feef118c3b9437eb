// Dates that are typed a key at a time, month first.
import json
import test_tabs { BrowserTab, css, open_tab, wait }
import time
import ./driver { at_van, go_to_depot, heading, press }
import ./logbook { Logbook }
import ./refill { Day }
import ./saves { logbook_of, put_save, two_visits }
import ./shelves { Shelf, Spiral }

with test_tabs

const a1_date = "Use-by date of A1 batch 1"
const on_van = "Check the van against its labels"

fn type_keys(tab: BrowserTab, keys: Str) {
  for key in keys.chars {
    tab.press(if key == '\t' { "tab" } else { "{key}" })
  }
}

fn type_over(tab: BrowserTab, field: Str, keys: Str) {
  tab.focus(field)
  type_keys(tab, keys)
}

test "a half-typed van date stops her at its field, and she can then finish it" {
  set_time_limit(120s)
  (tab, is_at_depot) = (at_van(), each(false, true))
  way_on = if is_at_depot { "Back to the route" } else { "The van matches" }
  if is_at_depot { go_to_depot(tab) }

  type_over(tab, a1_date, each("040", "030"))

  // She presses again as it is, and then stops short a second time.
  for more_keys in ["", "", "04050"] {
    type_keys(tab, more_keys)
    press(tab, way_on)
    expect tab.is_visible(way_on) and tab.is_focused(a1_date)
    expect tab.attribute(a1_date, "aria-invalid") == "true" and tab.value(a1_date) == ""
  }

  type_keys(tab, "04052027")
  expect tab.value(a1_date) == "2027-04-05" and tab.is_visible("That's 35 days away. Is it right?")
  press(tab, way_on)
  expect not tab.is_visible(way_on)
}

test "if she leaves a van date that doesn't exist, the earlier one comes back to be confirmed" {
  set_time_limit(120s)
  tab = at_van()
  for button in ["The van matches", "Back"] { press(tab, button) }
  type_over(tab, a1_date, each("0431", "0229"))
  for button in ["Back", "Check the van"] { press(tab, button) }
  expect tab.value(a1_date) == "2027-03-05"
    and heading(tab) == on_van
    and tab.is_disabled("Lay out")
}

table Place  | field: Str                  | way_on: Str         | way_out: Str {
  van        | "Use-by date of B1 batch 1" | "The van matches"   | "Back"
  depot      | "Use-by date of B1 batch 1" | "Back to the route" | "escape"
  next_visit | "Next visit date"           | "Check the van"     | "Back"
  coil       | "Coil 1"                    | "Save"              | "Cancel"
  move       | "New due day"               | "Save"              | "Cancel"
}

table way_in(place: Place) -> List<Text> {
  :van        => []
  :depot      => ["Route", "Edit the van"]
  :next_visit => ["Back"]
  :coil       => ["Count", "Edit dates in A1"]
  :move       => ["Route", "Move Town hall"]
}

fn saved_day(tab: BrowserTab, place: Place) -> Day? {
  book = logbook_of(tab)
  match place {
    :van | :depot => book.prep.stock(:b1).van[0].use_by
    :next_visit => book.prep.return_day
    :coil => book.prep.stock(:a1).entries().found().first() else none
    :move => book.route.due_day(book.route.chosen)
  }
}

// She's at the van for Town hall, which is due, and has only a pack that would let any day through.
fn at_town_hall() -> Text {
  var book = json.decode_saved<Logbook>(two_visits)
  book.prepare(prep => {
    for spiral in Spiral.all { prep.set_left(spiral, 0) }
    prep.correct(:a1, [prep.day + 400])
    for shelf in Shelf.all { prep.confirm_count(shelf) }
    prep.set_return_day(prep.day + 3)
  })

  json.encode(book)
}

// They stop in each part of a date, and at days and years that don't exist.
const entries: List<Text> = ["0", "04", "040", "040\t", "0431", "04050", "04052027", "040520271"]

test "each date field saves a day that she finished, and none that she didn't" {
  set_time_limit(180s)
  (tab, place, goes_on) = (open_tab("/"), Place.all[each(0..Place.all.size)], each(true, false))
  for keys in entries {
    put_save(tab, at_town_hall(), is_heard: false)
    tab.reload()
    for button in way_in(place) { press(tab, button) }
    earlier = saved_day(tab, place)
    type_over(tab, place.field, keys.replace("\t", ""))
    shown = time.Date.parse(tab.value(place.field))?.day_number()
    if keys.has('\t') { tab.press("tab") }
    if not goes_on {
      if place == :depot { tab.press("escape") } else { press(tab, place.way_out) }
    } else if tab.is_enabled(place.way_on) {
      press(tab, place.way_on)
    }

    if shown is none {
      // She has no return day until she gives one.
      expect saved_day(tab, place) == (if place == :next_visit { none } else { earlier })
      expect not goes_on or tab.is_visible(place.field)
    } else {
      is_canceled = not goes_on and place.way_out == "Cancel"
      expect saved_day(tab, place) == (if is_canceled { earlier } else { shown })
    }
  }
}

test "a field that she's still in shows a date that another tab has given its batch" {
  set_time_limit(120s)
  (tab, other) = (at_van(), open_tab("/"))
  type_over(tab, a1_date, each("", "0308"))
  other.type(a1_date, "2027-03-09")
  other.press("enter")
  wait(1s)
  expect tab.value(a1_date) == "2027-03-09"
}

test "a half-typed coil isn't saved as empty unless she then deletes it" {
  set_time_limit(120s)
  tab = open_tab("/")
  press(tab, "Edit dates in A1")
  type_over(tab, "Coil 1", "040")
  for _ in 0..2 { press(tab, "Save") }
  expect tab.is_focused("Coil 1") and tab.texts(css("output"))[0] == "4 left"
  tab.press("backspace")
  press(tab, "Save")
  expect tab.texts(css("output"))[0] == "3 left"
}

test "the date that comes back is the last that she finished" {
  set_time_limit(120s)
  tab = at_van()
  type_over(tab, a1_date, "0308")
  if each(true, false) { tab.press("enter") } else { tab.focus("Back") }
  tab.press_in(a1_date, "backspace")
  for button in ["Back", "Check the van"] { press(tab, button) }
  expect tab.value(a1_date) == "2027-03-08"
}

test "a day that she picks from the browser's calendar is kept, after she has typed in the field" {
  set_time_limit(120s)
  tab = open_tab("/")
  press(tab, "Edit dates in A1")
  type_over(tab, "Coil 1", "0410\t")
  for key in ["space", "right", "enter"] {
    tab.press(key)
    wait(500ms)
  }

  expect tab.value("Coil 1") == "2027-04-11"
}

test "each field for a use-by date questions one that's over three weeks away, and no other" {
  tab = at_van()
  field = each("Use-by date of A1 batch 1", "Use-by date of D3 batch 2", "Coil 1", "Coil 6")
  if field.starts_with("Coil") {
    for button in ["Count", "Edit dates in A1"] { tab.click(button) }
  }

  for (date, days) in [
    ("2027-03-23", 22), ("2027-03-22", 21), ("2028-03-01", 366), ("2027-02-28", -1),
  ] {
    tab.type(field, date)
    tab.focus(if field.starts_with("Coil") { "Cancel" } else { "Back" })
    questions: List<Text> = if days > 21 { ["That's {days} days away. Is it right?"] } else { [] }
    expect tab.texts(css("small.warning")) == questions
  }
}
