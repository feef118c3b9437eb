// The time and the day, as the page last read them from the device.
import locale
import time
import ./device_clock { DeviceClock }
import ./refill { Day }

pub var now = DeviceClock.now()
var steady_ms = DeviceClock.steady_ms()
pub live today: Day = (locale.local_date(@now) else time.date(@now)).day_number()

// A browser rounds its two clocks, so they can differ by a little when neither has been set.
const slack = 250ms

// The device's clock says `new_time`, and would say `old_time` if nobody had set it since the last
// read.
pub data Times { old_time: Moment, new_time: Moment, was_set_back: Bool }

// This is the store's to call, since a clock that was set back shows in just one answer.
pub fn read() -> Times {
  (before, steady_before) = (@now, @steady_ms)
  (@now, @steady_ms) = (DeviceClock.now(), DeviceClock.steady_ms())
  old_time = before + Duration.from_ms(@steady_ms - steady_before)
  Times { old_time, new_time: @now, was_set_back: @now < before or @now < old_time - slack }
}
