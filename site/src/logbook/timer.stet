// Keeps the door timer right when the device's clock is set back.
part of logbook

fn Logbook.tick(edit self, now: Moment) {
  if edit @visit is some(visit) { visit.apply(:tick, now) }
}

// Brings the timer up to a time that one tab saw, when the door's clock stood at `door_clock`. If
// that has moved, another tab has saved since, perhaps after the device's clock was set back. Going
// by `seen` would then count the whole jump as time that had passed.
pub fn Logbook.keep_time_seen(edit self, door_clock: Moment, seen: Moment) {
  claim if old @visit is some(before) {
    @visit is some(after)
      and after.door.wait_left >= before.door.wait_left - ms_between(before.door.clock, seen)
  }

  if @visit?.door.clock == door_clock { @tick(seen) }
}

// The device's clock says `new_time`, and would say `old_time` if it hadn't been set back.
pub fn Logbook.set_clock_back(edit self, door_clock: Moment, old_time: Moment, new_time: Moment) {
  // The timer gains the time up to the change, never the jump, and goes on from the new time.
  claim if old @visit is some(before) and before.door.is_open and new_time <= old_time {
    until = if before.door.clock == door_clock { old_time } else { new_time }
    @visit is some(after)
      and after.door.clock == new_time
      and after.door.total_open == before.door.total_open + ms_between(before.door.clock, until)
  }

  // Nor does the jump come off a wait.
  claim if old @visit is some(before) and new_time <= old_time {
    until = if before.door.clock == door_clock { old_time } else { new_time }
    @visit is some(after)
      and after.door.wait_left >= before.door.wait_left - ms_between(before.door.clock, until)
  }

  @keep_time_seen(door_clock, old_time)
  @tick(new_time)
}
