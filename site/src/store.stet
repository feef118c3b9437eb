// Keeps the logbook in the browser, and tells it the time.
import locale
import storage
import time
import ./logbook { Logbook }
import ./prep { Prep }
import ./refill { Day }

var now = Clock.now()
pub live today: Day = (locale.local_date(@now) else time.date(@now)).day_number()

live saved = storage.slot("logbook", Logbook(@today), area: :unsent)
pub live book = caught_up(@saved.value, @today)

fn caught_up(take logbook: Logbook, day: Day) -> Logbook {
  logbook.catch_up(day)
  logbook
}

pub fn change(make_change: pure fn(edit Logbook)) {
  @now = Clock.now()
  day = @today
  @saved.change(logbook => {
    logbook.catch_up(day)
    make_change(edit logbook)
  })
}

pub fn prepare(make_change: pure fn(edit Prep)) {
  change(logbook => logbook.prepare(prep => make_change(edit prep)))
}

task keep_time {
  loop {
    await sleep(250ms)
    @now = Clock.now()
  }
}
