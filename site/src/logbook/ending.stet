// What a visit's ending leaves in the logbook. The spec functions are what Logbook.apply claims.
part of logbook

fn Logbook.settle(edit self, take ended: Visit) {
  @prep = @prep.after_visit(ended.outcomes())
  @route.set_standing(standing_after(ended))
  @history.insert(0, record_of(ended, @route))
  @history.truncate(visits_kept)
}

fn standing_after(ended: Visit) -> Standing {
  if ended.ending is some(:signed(_)) { :due(ended.return_day) } else { :unsigned(ended.door) }
}

fn record_of(take visit: Visit, route: Route) -> PastVisit {
  PastVisit { machine: route.chosen, name: route.here().name, visit }
}

spec fn just_ended(before: Logbook, after: Logbook) -> Visit? {
  (some(was), some(visit)) = (before.visit, after.visit) else return none
  if was.ending is none and visit.ending is not none { visit } else { none }
}

// The next visit's last load is what this one left, coil by coil, and has to be counted.
spec fn has_the_load_left_by(ended: Visit, prep: Prep) -> Bool {
  prep.counted.is_empty() and every spiral: Spiral {
    every coil in 0..coils {
      held_in(prep.stocks[Int(spiral)].entries().last_load, coil) == ended.left_in(spiral, coil)
    }
  }
}

// The machine is due on the return day, or else owes a check. The record has its name.
spec fn has_recorded(ended: Visit, book: Logbook) -> Bool {
  here = book.route.here()
  (if ended.ending is some(:signed(_)) {
    here.standing == :due(ended.return_day)
  } else {
    here.standing == :unsigned(ended.door)
  })
    and book.history.first()
      == PastVisit { machine: book.route.chosen, name: here.name, visit: ended }
}

// A new record pushes out only the oldest, and only when 200 are kept already.
spec fn keeps_older_records(before: [PastVisit], after: [PastVisit]) -> Bool {
  after.size == min(before.size + 1, 200)
    and every place in 1..after.size { after[place] == before[place - 1] }
}

// The van loses just the packs that she loaded, and has to be confirmed again.
spec fn is_off_the_van(ended: Visit, before: Prep, after: Prep) -> Bool {
  not after.is_van_checked and every spiral: Spiral {
    every day: Day {
      after.stocks[Int(spiral)].in_van(day)
        == before.stocks[Int(spiral)].in_van(day) - ended.loaded_into(spiral, day)
    }
  }
}

// She never signs for a machine that would sell food out of order or out of date, nor for a
// temperature that was taken over ten minutes ago.
spec fn is_safe_to_sign_for(ended: Visit, prep: Prep, now: Moment, today: Day) -> Bool {
  (every stock in prep.stocks {
    is_safe_until(stock.entries().last_load, max(ended.return_day, today))
  })
    and ended.door.clock == now
    and ended.door.reading_age() is some(age)
    and age <= 10 * 60 * 1000
}

spec fn is_safe_until(row: Row, return_day: Day) -> Bool {
  every coil, held in row {
    held is some(day)
      and day >= return_day
      and every ahead in 0..coil { row[ahead] is some(sold_first) and sold_first <= day }
  }
}
