import test_tabs { wait }
import ./driver { at_door, door_bar, press }

with test_tabs

const beeps = "Beep when time is running out"

test "after a reload with the door open, she can see that the beeps are off, and switch them on" {
  set_time_limit(120s)
  tab = at_door()
  tab.click(beeps)
  press(tab, "Open the door")
  tab.reload()
  expect tab.is_visible(beeps) and not tab.is_checked(beeps)
  tab.click(beeps)
  wait(5500ms)
  expect tab.is_checked(beeps) and door_bar(tab) == ["0:05", "Open", "1:25 left"]
}
