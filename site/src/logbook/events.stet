// Passes on what she does during a visit.
part of logbook

// Returns what the visit is told. An event that's refused only brings the timer up to date.
fn unless_refused(event: VisitEvent, visit: Visit, today: Day) -> VisitEvent {
  match event {
    // The plan's food may have expired.
    :finish_step | :answer(_) | :sign_off(_) if visit.has_lapsed(today) => :tick

    // Her answer decides whether that step's packs are in the machine or in the van.
    :abandon(_) if visit.is_asking(today) => :tick
    else => event
  }
}

pub fn Logbook.apply(edit self, event: VisitEvent, now: Moment, today: Day) {
  claim if old @visit is some(before) and before.ending is none {
    @visit is some(after) and times_the_door(before.door, event, now, after.door)
  }

  // The event is passed on as it is, so all that Visit.apply claims is true here too. But after the
  // return day, a step or a signature only brings the timer up to date. Until then, so does ending
  // the visit while she owes an answer.
  claim if old @visit is some(before) {
    is_refused = if today > before.return_day {
      event is :finish_step | :answer(_) | :sign_off(_)
    } else {
      before.owes_answer and event is :abandon(_)
    }

    @visit == before.after(if is_refused { :tick } else { event }, now)
  }

  // Her answer leaves the timer, the wait and the check just where the clock has brought them.
  claim if old @visit is some(before) and event is :answer(_) {
    @visit is some(after) and after.door == before.after(:tick, now).door
  }

  // She never opens a machine that an unsigned visit may have left warm.
  claim if keeps_check(old self)
      and (old @route).here().standing is :unsigned(_)
      and old @visit is some(before)
      and before.ending is none
      and before.door.log.is_empty() {
    has_waited = ms_between(before.door.clock, now) >= before.door.wait_left
    is_cold = event is :record(celsius) and celsius <= before.door.limits.warmest
    @visit is some(after)
      and not after.door.is_open
      and after.door.needs_check == not (has_waited and is_cold)
      and (has_waited or after.ending is none)
  }

  // She never does a step of a plan that keeps or loads food that has already expired.
  claim if old @visit is some(before) and @visit is some(after) and after.done != before.done {
    every refill in after.plan {
      every pack in refill.packs { pack.use_by >= today }
    }
  }

  // Only an ending changes anything but the visit. ending.stet says what each of these means.
  claim if just_ended(old self, self) is some(ended) {
    has_the_load_left_by(ended, @prep)
  } else {
    identical(@prep, old @prep)
      and identical(@history, old @history)
      and identical(@route, old @route)
  }

  claim if just_ended(old self, self) is some(ended) { has_recorded(ended, self) }
  claim if just_ended(old self, self) is not none { keeps_older_records(old @history, @history) }
  claim if just_ended(old self, self) is some(ended) and follows_prep(old self) {
    is_off_the_van(ended, old @prep, @prep)
  }

  claim if just_ended(old self, self) is some(ended) and ended.ending is some(:signed(_)) {
    is_safe_to_sign_for(ended, @prep, now, today)
  }

  // The van and the machine are never settled over a step that she may have finished, unless it's
  // too late to ask.
  claim if just_ended(old self, self) is some(ended) {
    not ended.owes_answer or today > ended.return_day
  }

  edit visit = @visit else return
  if visit.ending is not none { return }
  visit.apply(unless_refused(event, visit, today), now)
  if visit.ending is not none { @settle(copy visit) }
}
