// What follows a save that can't be read, which takes the operator's limits with it.
import test_tabs { BrowserTab, css, open_tab }
import ./driver { at_closing, at_door, end_unsigned, prepare, press, record, reset_sample, sign }
import ./saves { fall_behind, open_on, put_save, save_of, tab_beside }

with test_tabs

fn warns(tab: BrowserTab) -> Bool {
  tab.has_text(css("main"), "Enter the operator's limits again")
}

fn save_limit_of_3(tab: BrowserTab) {
  tab.click("Limits")
  tab.type("Warmest reading allowed, in °C", "3")
  tab.click("Save")
}

test "the warning stays, and no visit starts, until the limits are saved" {
  tab = open_on("damaged")
  tab.click("One fewer in A1")
  press(tab, "Shelf A is right")
  expect warns(tab)
  tab.reload()
  expect warns(tab)
  tab.click("Shelf A confirmed")
  prepare(tab)
  expect tab.has_text(css(".stopped"), "No visit can start") and not tab.is_visible("Open the door")

  save_limit_of_3(tab)
  expect not warns(tab) and tab.count(css(".stopped")) == 0
  press(tab, "Tray A is laid out")
  expect tab.texts(css(".step-title")) == ["Pull 1 from A1, and move 2"]
  for button in ["Open the door", "Shut it early"] { press(tab, button) }
  end_unsigned(tab)
  expect tab.has_text(css(".limits"), "and 3.0 °C or colder")
}

test "resetting the sample doesn't end the warning, and saving the limits unchanged does" {
  tab = open_on("damaged")
  reset_sample(tab)
  for button in ["Limits", "Cancel"] { tab.click(button) }
  expect warns(tab)
  for button in ["Limits", "Save"] { tab.click(button) }
  tab.reload()
  prepare(tab)
  expect not warns(tab) and tab.is_visible("Open the door")
}

// A tab that hasn't heard of the damage may save its own logbook over it, and then nothing is lost.
test "whenever a save is damaged, she's warned for just as long as the sample limits stand in" {
  set_time_limit(120s)
  (stage, is_heard, presses_first) = (each(0..3), each(true, false), each(true, false))
  tab = if stage == 0 { open_tab("/") } else { at_door() }
  save_limit_of_3(tab)
  if stage == 2 { press(tab, "Open the door") }
  put_save(tab, "damaged", is_heard: is_heard)
  for is_press in [presses_first, not presses_first, presses_first] {
    if is_press { press(tab, css(".actions .primary")) } else { tab.reload() }
    expect warns(tab) == (tab.texts(css("aside dd"))[2] != "3.0 °C")
  }
}

test "a tab that has never read a logbook notices a damaged one before it saves" {
  tab = open_tab("/")
  put_save(tab, "damaged", is_heard: false)
  press(tab, "Shelf A is right")
  expect warns(tab)
}

test "a frozen tab that still shows the warning keeps the limits that another has saved" {
  frozen = open_on("damaged")
  other = tab_beside(frozen)
  save_limit_of_3(other)
  fall_behind(frozen, other)
  press(frozen, "Shelf A is right")
  expect not warns(frozen) and frozen.texts(css("aside dd"))[2] == "3.0 °C"
}

test "a saved record whose signature breaks the limit isn't believed" {
  tab = at_closing()
  record(tab, "4.2")
  sign(tab)
  saved = save_of(tab) else panic("nothing was saved")
  put_save(tab, saved.replace(`"reading":4.2`, `"reading":9.2`))
  tab.reload()
  expect tab.is_visible(
    "What was saved couldn't be read, so this is the sample machine again, with sample limits "
      + "and no records. Enter the operator's limits again before you go on."
  )
}
