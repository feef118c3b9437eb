fn at(seconds: Int) -> Moment { Moment.from_seconds(seconds) }

fn opened() -> Door {
  var door = Door(Limits { allowance: 90, wait: 60, warmest: 5.0 }, at(0))
  door.open()
  door
}

// The door is shut ten seconds late, at 100 seconds, so its wait ends at 160.
fn overrun() -> Door {
  var door = opened()
  door.tick(at(100))
  door.shut()
  door
}

test "the allowance is spent on the second, and the timer runs on until the door is shut" {
  var door = opened()
  door.tick(at(89))
  expect door.phase() == :open
  door.tick(at(90))
  expect door.phase() == :overdue
  door.tick(at(100))
  door.shut()
  door.tick(at(130))
  expect door.total_open == 100_000 and door.wait_left == 30_000
}

test "shutting the door early stops the timer, but even a cold reading earns no new allowance" {
  var door = opened()
  door.tick(at(80))
  door.shut()
  door.tick(at(500))
  door.record(3.0)
  door.open()
  expect door.total_open == 80_000 and door.allowance_left() == 10_000
}

test "a reading during the wait doesn't count, and the door stays shut" {
  var door = overrun()
  door.tick(at(159))
  door.record(3.0)
  door.open()
  expect door.phase() == :waiting and door.reading is none
}

test "a warm reading starts another wait, and one at the limit earns a new allowance" {
  var door = overrun()
  door.tick(at(160))
  expect door.phase() == :check_due
  door.record(5.1)
  expect door.wait_left == 60_000
  door.tick(at(220))
  door.record(5.0)
  door.open()
  expect door.phase() == :open and door.openings() == 2
  expect door.total_open == 100_000 and door.allowance_left() == 90_000
}

test "setting the clock back takes nothing off the timer" {
  var door = opened()
  door.tick(at(40))
  door.tick(at(-3600))
  door.tick(at(-3595))
  expect door.total_open == 45_000
}
