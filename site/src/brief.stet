// The three rules of the brief in SPEC.md, each proved of every logbook. Nothing here runs.
import ./logbook { Logbook, follows_prep }
import ./refill { Day }
import ./visit { VisitEvent }

// No planned spiral puts a later date ahead of an earlier one, or keeps food that expires before
// her return.
pub proof fn plans_are_in_order_and_last(book: Logbook) {
  claim if book.visit is some(visit) {
    every refill in visit.plan {
      every coil, pack in refill.packs {
        pack.use_by >= visit.return_day
          and every ahead in 0..coil { refill.packs[ahead].use_by <= pack.use_by }
      }
    }
  }
}

// Going back a step never resets the door timer, and nor does anything else that she does.
pub proof fn timer_never_goes_back(book: Logbook, event: VisitEvent, now: Moment, today: Day) {
  claim if book.visit is some(before) {
    applied(book, event, now, today).visit is some(after)
      and after.door.total_open >= before.door.total_open
  }
}

// The visit can be signed off only after a closing temperature within the operator's own limit.
// Every method keeps follows_prep, which ties a visit to the limits that were saved.
pub proof fn signing_takes_a_cold_reading(
  book: Logbook,
  event: VisitEvent,
  now: Moment,
  today: Day,
) {
  require follows_prep(book) and book.has_running_visit()
  claim if applied(book, event, now, today).visit is some(visit)
      and visit.ending is some(:signed(_)) {
    not visit.door.is_open
      and visit.door.reading is some(celsius)
      and celsius <= book.limits.warmest
  }
}

spec fn applied(book: Logbook, event: VisitEvent, now: Moment, today: Day) -> Logbook {
  var after = book
  after.apply(event, now, today)
  after
}
