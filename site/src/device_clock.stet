// The device's clock, which its owner can set. It's a port so that a page test can set it too.
pub port DeviceClock {
  now() -> Moment

  // Setting the clock doesn't move this, but it may stand still while the device sleeps.
  steady_ms() -> Int
}

pub data BrowserClock {}

pub BrowserClock is DeviceClock {
  fn now(self) -> Moment { Clock.now() }

  fn steady_ms(self) -> Int { Clock.monotonic_micros() / 1000 }
}
