import test_tabs { css, open_tab, role, wait }
import ./driver { confirm_counts, figures, heading, press }

with test_tabs

test "each day shows what it would cost, and picking one shows its plan" {
  tab = open_tab("/")
  confirm_counts(tab)
  expect tab.is_disabled("Check the van")
  expect tab.texts(css(".loss"))
    == [1, 5, 10, 18, 27, 32, 34, 37].map(count => "Pull {count} of 39")
  tab.click(css(".day", showing: "Thu 4 Mar"))
  expect tab.value("Next visit date") == "2027-03-04"
  expect tab.is_visible("Back on Thu 4 Mar, in 3 days")
  expect figures(tab) == ["To pull 10", "To keep 29", "To load 41", "Short 2"]
}

test "today, the past and a blank date are refused, even after a good one" {
  tab = open_tab("/")
  confirm_counts(tab)
  for date in ["", "2026-03-04", "2027-03-01"] {
    tab.type("Next visit date", "2027-03-02")
    expect tab.is_enabled("Check the van")
    tab.type("Next visit date", date)
    expect tab.is_disabled("Check the van") and tab.is_disabled("Van stock")
  }

  expect tab.texts(role(:alert)).has("Choose a day after today, Mon 1 Mar.")
}

test "a shelf whose count changes has to be confirmed again" {
  tab = open_tab("/")
  confirm_counts(tab)
  tab.click("Back")
  expect tab.is_enabled("Next visit")
  tab.click("One fewer in A2")
  expect tab.is_disabled("Next visit")
  press(tab, "Shelf A is right")
  expect heading(tab) == "When will you be back?"
}

test "the field shows the return day that another tab has chosen" {
  tab = open_tab("/")
  confirm_counts(tab)
  other = open_tab("/")
  tab.type("Next visit date", "2027-03-08")
  other.type("Next visit date", "2027-03-02")
  wait(1s)
  expect tab.value("Next visit date") == "2027-03-02"
}

// Today is the 1st, and none is a blank field.
const days_of_march: List<Int?> = [none, 1, 2, 3, 4]

test "both tabs show the day that's planned for, whichever she types in" {
  set_time_limit(120s)

  // Each entry, in either tab, follows each other.
  choices = days_of_march.flat_map(day => [(true, day), (false, day)])
  entries = choices.flat_map(earlier => choices.flat_map(later => [earlier, later]))
  first = open_tab("/")
  confirm_counts(first)
  second = open_tab("/")
  for (is_first, day) in entries {
    (tab, other) = if is_first { (first, second) } else { (second, first) }
    typed = day.map(number => "2027-03-0{number}") else ""
    tab.type("Next visit date", typed)
    wait(100ms)
    expect tab.value("Next visit date") == typed
    if day is some(2..=4) {
      expect other.value("Next visit date") == typed and other.is_enabled("Check the van")
    } else {
      expect other.value("Next visit date") is "" | "2027-03-01"
      expect other.is_disabled("Check the van")
    }
  }
}
