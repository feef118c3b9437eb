import test_tabs { css, open_blank_tab, open_tab }
import ./driver {
  at_closing, at_door, at_van, confirm_counts, days_later, figures, lay_out, load_and_sign, press,
  step_number,
}

with test_tabs

test "the page opens on the sample machine" {
  tab = open_tab("/")
  expect tab.name_of(css(".machine")) == "The machine holds 39 packs, and its door is shut"
  expect tab.count(css(".slot")) == 12

  // These are the front packs of A1, A2 and B1, since A3 is empty.
  expect tab.texts(css(".slot .date"))[..3] == ["2 Mar", "5 Mar", "28 Feb"]
}

// The test's clock starts at 09:00 UTC on 1 March, which is still 28 February in Honolulu.
test "today is the driver's own day" {
  tab = open_blank_tab()
  tab.set_time_zone("Pacific/Honolulu")
  tab.visit("/")
  confirm_counts(tab)
  expect tab.texts(css(".day b"))[0] == "Mon 1 Mar"
}

// The last start has its return day in the next year.
test "the visit in README.md goes as it says, on any day" {
  set_time_limit(120s)
  tab = days_later(open_tab("/"), each(0, 5, 303))
  confirm_counts(tab)
  press(tab, css(".day", showing: "in 3 days"))
  expect figures(tab)[..3] == ["To pull 10", "To keep 29", "To load 41"]
  press(tab, "Check the van")
  lay_out(tab)
  expect step_number(tab) == "1 of 19" and tab.is_visible("Pull 2 from A1, and move 2")
  load_and_sign(tab)
  expect tab.is_visible("Signed off by Ada") and figures(tab)[3..] == ["Pulled 10", "Loaded 41"]
}

test "a plan that was left overnight has to be confirmed again" {
  expect days_later(at_door(), 1).is_visible("Shelf A is right")
}

test "a visit that was left until its return day says that it's out of date" {
  tab = at_door()
  press(tab, "Open the door")
  expect tab.count(css(".stale")) == 0
  expect days_later(tab, 3).count(css(".stale")) == 1
}

test "the page fits a small phone" {
  set_time_limit(120s)
  tab = at_van()
  tab.resize(340, 640)
  expect not tab.overflows_horizontally(css("html"))
  lay_out(tab)
  expect not tab.overflows_horizontally(css("html"))
  press(tab, "Open the door")
  expect not tab.overflows_horizontally(css("html"))
}

test "no run of random presses breaks the page" {
  set_time_limit(120s)
  tab = match each(0..3) {
    0 => open_tab("/")
    1 => at_door()
    else => at_closing()
  }

  tab.run_random_steps(80)
  expect tab.count(css(".slot")) == 12
}
