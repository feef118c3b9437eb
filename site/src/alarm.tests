import test_tabs { wait }
import ./driver { at_door, do_steps, door_bar, press, record, run_out_and_shut }

with test_tabs

const beeps = "Beep when time is running out"

test "after a reload with the door open, she can see that the beeps are off, and switch them on" {
  set_time_limit(120s)
  tab = at_door()
  tab.click(beeps)
  press(tab, "Open the door")
  tab.reload()
  expect tab.is_visible(beeps) and not tab.is_checked(beeps)
  tab.click(beeps)
  wait(5500ms)
  expect tab.is_checked(beeps) and door_bar(tab) == ["0:05", "Open", "1:25 left"]
}

test "the switch shows at each turn of a visit, with the door open or shut" {
  set_time_limit(120s)
  tab = at_door()
  always(
    () => tab.is_visible(beeps),
    () => {
      press(tab, "Open the door")
      run_out_and_shut(tab)
      wait(61s)
      record(tab, "4")
      press(tab, "Open the door")
      do_steps(tab, 19)
      press(tab, "The door is shut")
      record(tab, "4")
    },
  )
}
