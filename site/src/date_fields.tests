// Dates that are typed a key at a time, month first.
import test_tabs { BrowserTab, css }
import ./driver { at_van, heading, press }

with test_tabs

const a1_date = "Use-by date of A1 batch 1"
const on_van = "Check the van against its labels"

fn type_keys(tab: BrowserTab, keys: Str) {
  for key in keys.chars {
    tab.press(if key == '\t' { "tab" } else { "{key}" })
  }
}

fn type_over(tab: BrowserTab, field: Str, keys: Str) {
  tab.focus(field)
  type_keys(tab, keys)
}

test "a half-typed van date stops her at its field, and she can then finish it" {
  set_time_limit(120s)
  (tab, is_at_depot) = (at_van(), each(false, true))
  way_on = if is_at_depot { "Back to the route" } else { "The van matches" }
  if is_at_depot {
    for button in ["Route", "Edit the van"] { press(tab, button) }
  }

  type_over(tab, a1_date, each("040", "030"))
  for _ in 0..2 {
    press(tab, way_on)
    expect tab.is_visible(way_on) and tab.is_focused(a1_date)
    expect tab.attribute(a1_date, "aria-invalid") == "true" and tab.value(a1_date) == ""
  }

  type_keys(tab, "04052027")
  expect tab.value(a1_date) == "2027-04-05" and tab.is_visible("That's 35 days away. Is it right?")
  press(tab, way_on)
  expect not tab.is_visible(way_on)
}

test "if she leaves a van date that doesn't exist, the earlier one comes back to be confirmed" {
  set_time_limit(120s)
  tab = at_van()
  for button in ["The van matches", "Back"] { press(tab, button) }
  type_over(tab, a1_date, each("0431", "0229"))
  for button in ["Back", "Check the van"] { press(tab, button) }
  expect tab.value(a1_date) == "2027-03-05"
    and heading(tab) == on_van
    and tab.is_disabled("Lay out")
}
