// Keeps the door timer running, and saves it if the device's clock is set back.
part of store

// If the device's clock has been set back, the door time up to then is saved, so that it isn't
// lost.
fn follow_clock() {
  times = clock.read()
  door_clock = @book.visit?.door.clock else return

  // The door's clock shows up a change that was made while the page was closed.
  if (times.was_set_back or times.new_time < door_clock) and @book.has_running_visit() {
    save(logbook => logbook.set_clock_back(door_clock, times.old_time, times.new_time))
  }
}

task keep_time {
  loop {
    follow_clock()
    await sleep(250ms)
  }
}

// Otherwise a clock that's set back while the page is closed would take off time that she has seen.
task save_timer_on_leaving {
  run while @book.has_running_visit()

  loop {
    await Window.wait_for(["visibilitychange", "pagehide"])
    door_clock = @book.visit?.door.clock else continue
    last_shown = clock.now
    save(logbook => logbook.keep_time_seen(door_clock, last_shown))
  }
}
