// Keeps the logbook in the browser, and tells it the time.
import locale
import storage
import time
import ./logbook { Logbook }
import ./refill { Day }

var now = Clock.now()
pub live today: Day = (locale.local_date(@now) else time.date(@now)).day_number()

live saved = storage.slot("logbook", Logbook(@today), area: :unsent)
pub live book = caught_up(@saved.value, @today)

fn caught_up(take logbook: Logbook, day: Day) -> Logbook {
  logbook.catch_up(day)
  logbook
}

task keep_time {
  loop {
    await sleep(250ms)
    @now = Clock.now()
  }
}
