import test_tabs { BrowserTab, open_tab, wait }
import ../device_clock { DeviceClock }
import ../driver {
  at_closing, at_door, door_bar, end_unsigned, heading, press, record, sign, step_number, wait_left,
}
import ../saves { fall_behind, tab_beside }

with test_tabs, DeviceClock = HandClock {}

// It starts at 09:00 on 1 March 2027, and only moves when the test moves it.
shared type HandClock { wall: Moment = Moment.from_seconds(1_803_891_600), running: Duration = 0s }

HandClock is DeviceClock {
  fn now(self) -> Moment { @wall + @running }

  fn steady_ms(self) -> Int { @running.ms() }
}

fn HandClock.run(edit self, length: Duration) { @running += length }

fn HandClock.set_back(edit self, length: Duration) { @wall -= length }

// Time passes, and the page then gets to look at the clock.
fn pass(length: Duration) {
  DeviceClock.run(length)
  wait(1s)
}

fn open_for_40_seconds() -> BrowserTab {
  tab = at_door()
  press(tab, "Open the door")
  pass(40s)
  tab
}

// Twelve hours back is yesterday.
test "the timer runs on when the clock is set back under the page" {
  tab = open_for_40_seconds()
  DeviceClock.set_back(each(500ms, 30s, 12h))
  pass(0s)
  expect door_bar(tab) == ["0:40", "Open", "0:50 left"]
  pass(5s)
  tab.reload()
  expect door_bar(tab) == ["0:45", "Open", "0:45 left"]
  pass(45s)
  expect tab.is_visible("Shut the door now")
}

test "a press that comes before the page has seen the new time loses nothing" {
  tab = open_for_40_seconds()
  DeviceClock.set_back(1h)
  tab.click("Done")
  pass(5s)
  expect door_bar(tab) == ["0:45", "Open", "0:45 left"] and step_number(tab) == "2 of 19"
}

// A phone suspends the page while she's in its settings.
test "the time that she spends setting the clock is door time too" {
  tab = open_for_40_seconds()
  DeviceClock.set_back(each(10s, 1h))
  pass(20s)
  expect door_bar(tab) == ["1:00", "Open", "0:30 left"]
}

test "the timer keeps what it showed, and runs on, if the clock is set back with the page closed" {
  open_for_40_seconds().close()
  DeviceClock.set_back(each(30s, 1h))
  tab = open_tab("/")
  expect door_bar(tab) == ["0:40", "Open", "0:50 left"]
  pass(5s)
  expect door_bar(tab) == ["0:45", "Open", "0:45 left"]
}

test "two tabs that both see the clock set back don't add the jump to the timer" {
  tab = open_for_40_seconds()
  other = open_tab("/")
  DeviceClock.set_back(1h)
  pass(0s)
  pass(5s)
  expect door_bar(tab) == ["0:45", "Open", "0:45 left"] and door_bar(other) == door_bar(tab)
}

test "a frozen tab doesn't add a jump that another tab has already dealt with" {
  frozen = open_for_40_seconds()
  other = tab_beside(frozen)
  DeviceClock.set_back(1h)
  other.click("Done")
  fall_behind(frozen, other)
  pass(5s)
  expect door_bar(frozen) == ["0:45", "Open", "0:45 left"] and step_number(frozen) == "2 of 19"
}

test "setting the clock back under two tabs doesn't cut a wait short" {
  tab = open_for_40_seconds()
  other = open_tab("/")
  pass(50s)
  press(tab, "The door is shut")
  pass(10s)
  DeviceClock.set_back(1h)
  pass(0s)
  pass(5s)
  for each_tab in [tab, other] { expect wait_left(each_tab) == "0:45" }
}

test "a clock that's set forward ends a wait, but doesn't skip the temperature check" {
  tab = open_for_40_seconds()
  pass(50s)
  press(tab, "The door is shut")
  DeviceClock.set_back(-1h)
  pass(0s)
  expect heading(tab) == "Check the temperature" and door_bar(tab) == ["1:30", "Shut", "0:00 over"]
}

test "the wait after an unsigned visit runs on when the clock is set back" {
  var tab = open_for_40_seconds()
  press(tab, "Shut it early")
  end_unsigned(tab)
  press(tab, "Start the next visit")
  driver.prepare(tab)
  pass(10s)
  is_closed = each(false, true)
  if is_closed { tab.close() }
  DeviceClock.set_back(1h)
  if is_closed { tab = open_tab("/") }
  pass(5s)
  expect wait_left(tab) == "0:45"
}

test "a clock that's set back while she prepares costs her no more than a whole wait" {
  tab = open_for_40_seconds()
  press(tab, "Shut it early")
  end_unsigned(tab)
  press(tab, "Start the next visit")
  DeviceClock.set_back(1h)
  driver.prepare(tab)
  pass(5s)
  expect wait_left(tab) == "0:55"
}

test "setting the clock back doesn't keep a closing reading fresh" {
  tab = at_closing()
  record(tab, "4")
  pass(9m)
  DeviceClock.set_back(1h)
  pass(1m)
  expect heading(tab) == "Sign off the visit"

  // She presses before the page has seen that the ten minutes are up.
  DeviceClock.run(1ms)
  sign(tab)
  expect heading(tab) == "Take the closing temperature"
}
