// What she does during a visit, and what its ending leaves in the logbook.
part of logbook

pub fn Logbook.apply(edit self, event: VisitEvent, now: Moment, today: Day) {
  claim if old @visit is some(before) {
    @visit is some(after) and after.door.total_open >= before.door.total_open
  }

  claim if old @visit is some(before) and before.ending is none {
    @visit is some(after) and times_the_door(before.door, event, now, after.door)
  }

  // The event is passed on as it is, so all that Visit.apply claims is true here too. But after the
  // return day, a step or a signature only brings the timer up to date. Until then, so does ending
  // the visit while she owes an answer.
  claim if old @visit is some(before) {
    is_refused = if today > before.return_day {
      event is :finish_step | :answer(_) | :sign_off(_)
    } else {
      before.owes_answer and event is :abandon(_)
    }

    @visit == before.after(if is_refused { :tick } else { event }, now)
  }

  // The van and the machine are never settled over a step that she may have finished, unless it's
  // too late to ask.
  claim if old @has_running_visit() and @visit is some(ended) and ended.ending is not none {
    not ended.owes_answer or today > ended.return_day
  }

  // Her answer leaves the timer, the wait and the check just where the clock has brought them.
  claim if old @visit is some(before) and event is :answer(_) {
    @visit is some(after) and after.door == before.after(:tick, now).door
  }

  // She never opens a machine that an unsigned visit may have left warm.
  claim if keeps_check(old self)
      and (old @route).here().standing is :unsigned(_)
      and old @visit is some(before)
      and before.ending is none
      and before.door.log.is_empty() {
    has_waited = ms_between(before.door.clock, now) >= before.door.wait_left
    is_cold = event is :record(celsius) and celsius <= before.door.limits.warmest
    @visit is some(after)
      and not after.door.is_open
      and after.door.needs_check == not (has_waited and is_cold)
      and (has_waited or after.ending is none)
  }

  // When a visit ends, the next one's last load is what it left, coil by coil, and has to be
  // counted.
  spec was_running = old @visit is some(before) and before.ending is none
  claim if was_running and @visit is some(ended) and ended.ending is not none {
    @prep.counted.is_empty() and every spiral: Spiral {
      every coil in 0..coils {
        held_in(@prep.stocks[Int(spiral)].entries().last_load, coil) == ended.left_in(spiral, coil)
      }
    }
  } else {
    identical(@prep, old @prep)
      and identical(@history, old @history)
      and identical(@route, old @route)
  }

  // The machine is then due on the return day, or else owes a check. The record has its name.
  claim if was_running and @visit is some(ended) and ended.ending is some(ending) {
    here = @route.here()
    (if ending is :signed(_) {
      here.standing == :due(ended.return_day)
    } else {
      here.standing == :unsigned(ended.door)
    }) and @history.first() == PastVisit { machine: @route.chosen, name: here.name, visit: ended }
  }

  // The van loses just the packs that she loaded, and has to be confirmed again.
  claim if follows_prep(old self)
      and was_running
      and @visit is some(ended)
      and ended.ending is not none {
    not @prep.is_van_checked and every spiral: Spiral {
      every day: Day {
        @prep.stocks[Int(spiral)].in_van(day)
          == (old @prep).stocks[Int(spiral)].in_van(day) - ended.loaded_into(spiral, day)
      }
    }
  }

  // A new record pushes out only the oldest, and only when 200 are kept already.
  claim if was_running and @visit is some(ended) and ended.ending is not none {
    @history.size == min(old @history.size + 1, 200)
      and every place in 1..@history.size { @history[place] == (old @history)[place - 1] }
  }

  // She never signs for a machine that would sell food out of order or out of date.
  claim if was_running and @visit is some(ended) and ended.ending is some(:signed(_)) {
    every stock in @prep.stocks {
      is_safe_until(stock.entries().last_load, max(ended.return_day, today))
    }
  }

  // Nor for a temperature that was taken over ten minutes ago.
  claim if was_running and @visit is some(ended) and ended.ending is some(:signed(_)) {
    ended.door.clock == now and ended.door.reading_age() is some(age) and age <= 10 * 60 * 1000
  }

  // Nor does she do a step of a plan that keeps or loads food that has already expired.
  claim if old @visit is some(before) and @visit is some(after) and after.done != before.done {
    every refill in after.plan {
      every pack in refill.packs { pack.use_by >= today }
    }
  }

  edit visit = @visit else return
  if visit.ending is not none { return }
  is_too_late = visit.has_lapsed(today) and event is :finish_step | :answer(_) | :sign_off(_)
  if is_too_late or (visit.is_asking(today) and event is :abandon(_)) {
    visit.apply(:tick, now)
    return
  }

  visit.apply(event, now)
  if visit.ending is none { return }

  @prep = @prep.after_visit(visit.outcomes())
  @route.set_standing(standing_after(visit))
  @history.insert(0, record_of(visit, @route))
  @history.truncate(visits_kept)
}

fn standing_after(ended: Visit) -> Standing {
  if ended.ending is some(:signed(_)) { :due(ended.return_day) } else { :unsigned(ended.door) }
}

fn record_of(visit: Visit, route: Route) -> PastVisit {
  PastVisit { machine: route.chosen, name: route.here().name, visit }
}

spec fn is_safe_until(row: Row, return_day: Day) -> Bool {
  every coil, held in row {
    held is some(day)
      and day >= return_day
      and every ahead in 0..coil { row[ahead] is some(sold_first) and sold_first <= day }
  }
}
