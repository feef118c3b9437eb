// Keeps the logbook in the browser, and tells it the time.
import locale
import storage
import time
import ./logbook { Logbook }
import ./prep { Prep }
import ./refill { Day }
import ./visit { Move, Visit }

var now = Clock.now()
pub live today: Day = (locale.local_date(@now) else time.date(@now)).day_number()

live saved = storage.slot("logbook", Logbook(@today), area: :unsent)
pub live is_unreadable = @saved.is_unreadable
pub live book = caught_up(@saved.value, @today)

// The saved timer only moves when she does something, so this one is brought up to the present.
pub live current_visit = @book.visit.map(saved_visit => ticked(saved_visit, @now))

fn ticked(take saved_visit: Visit, moment: Moment) -> Visit {
  saved_visit.apply(:tick, moment)
  saved_visit
}

fn caught_up(take logbook: Logbook, day: Day) -> Logbook {
  logbook.catch_up(day)
  logbook
}

pub fn change(make_change: pure fn(edit Logbook)) {
  read_clock()
  day = @today
  @saved.change(logbook => {
    logbook.catch_up(day)
    make_change(edit logbook)
  })
}

pub fn prepare(make_change: pure fn(edit Prep)) {
  change(logbook => logbook.prepare(prep => make_change(edit prep)))
}

pub fn apply(move: Move) {
  moment = Clock.now()
  change(logbook => logbook.apply(move, moment))
}

// If the device's clock has been set back, the door time up to then is saved, so that it isn't
// lost.
fn read_clock() {
  (before, latest) = (@now, Clock.now())
  @now = latest
  if latest < before and @book.is_under_way() {
    @saved.change(logbook => {
      logbook.apply(:tick, before)
      logbook.apply(:tick, latest)
    })
  }
}

task keep_time {
  loop {
    await sleep(250ms)
    read_clock()
  }
}
