// Everything that the page remembers, and how one visit leads to the next. Its parts are in
// logbook/, and brief.stet states the brief's three rules.
import json { Json }
import ./door { Door }
import ./entries { Entries }
import ./limits { Limits }
import ./prep { Prep, Stock, is_planned_from }
import ./refill { Day, Row, coils, held_in, lasts }
import ./route { MachineId, NameRefusal, Route, Standing }
import ./shelves { Spiral }
import ./van { Batch }
import ./visit { Visit, VisitEvent, ms_between, times_the_door }

part logbook/due_days
part logbook/ending
part logbook/events
part logbook/machines
part logbook/old_saves
part logbook/timer

pub const visits_kept = 200

// `name` is the one that the machine had when the visit ended.
pub data PastVisit is Json { machine: MachineId, name: Text, visit: Visit }

pub type Logbook {
  pub readonly limits: Limits = Limits {},
  pub readonly route: Route,
  // The van, and her entries and her visit at the chosen machine.
  pub readonly prep: Prep,
  pub readonly visit: Visit? = none,
  // The visits that have ended, newest first.
  pub readonly history: List<PastVisit> = [],
  // The limits are samples that replaced lost ones, and nobody has saved them since.
  pub readonly has_lost_limits: Bool = false,
}
  claim if @has_lost_limits { @visit is none }
  claim every pub method except [set_limits] { @has_lost_limits == old @has_lost_limits }
  claim every pub method {
    if follows_prep(old self) { follows_prep(self) }
  }
  // Once the door has been opened or a reading taken, nothing drops the visit, winds its timer back
  // or changes its terms.
  claim every pub method {
    if old @visit is some(before)
        and before.ending is none
        and (before.door.is_open or before.door.total_open > 0 or before.door.reading is not none) {
      @visit is some(after)
        and after.door.total_open >= before.door.total_open
        and after.door.limits == before.door.limits
        and identical(after.plan, before.plan)
    }
  }
  // Only an event does or answers for a step, renews the allowance, takes a reading or ends the
  // visit.
  claim every pub method except [apply] {
    if old @visit is some(before) and old @is_under_way() {
      @visit is some(after)
        and after.done == before.done
        and after.owes_answer == before.owes_answer
        and after.door.allowance_used >= before.door.allowance_used
        and after.door.reading == before.door.reading
        and (after.door.reading_age() else 0) >= (before.door.reading_age() else 0)
        and after.door.needs_check == before.door.needs_check
        and after.ending is none
    }
  }
  // Nothing but her reading lifts the check that follows an unsigned visit.
  claim every pub method {
    if keeps_check(old self) { keeps_check(self) }
  }
  // However a visit is planned again, its wait still runs from the last one's ending.
  claim every pub method except [apply, keep_time_seen, set_clock_back] {
    if @visit is some(visit) {
      identical(@visit, old @visit) or starts_after(visit, @route.here().standing)
    }
  }
  // Nothing else can lose the operator's limits, the records or her entries.
  claim every pub method except [set_limits] { @limits == old @limits }
  claim every pub method except [apply] { identical(@history, old @history) }
  claim every pub method except [
    prepare,
    set_van,
    unconfirm_van,
    catch_up_and_repair,
    apply,
    reset_sample,
    choose_machine,
    remove_machine,
  ] { identical(@prep, old @prep) }
  claim every pub method except [prepare, choose_machine, remove_machine] {
    every place, stock in @prep.stocks {
      stock.entries().level == (old @prep).stocks[place].entries().level
    }
  }
  // Once the van isn't a sample, only her edits, a reset or a visit's ending changes it.
  claim every pub method except [prepare, set_van, apply, reset_sample] {
    old @prep.is_van_sample
      or every place, stock in @prep.stocks { stock.van == (old @prep).stocks[place].van }
  }
  claim every pub method except [reset_sample] {
    old @prep.is_van_sample or not @prep.is_van_sample
  }
  claim every pub method except [
    apply,
    add_machine,
    rename_machine,
    move_due_day,
    choose_machine,
    remove_machine,
  ] { identical(@route, old @route) }
  // Nothing done at one machine changes another's load, counts, fill levels, due day, wait or
  // check. Any machine's due day can be moved, so that method claims this for the one it's given.
  claim every pub method except [move_due_day] {
    every id, _ in (old @route).machines {
      id == old @route.chosen or not @route.machines.has(id) or is_untouched(id, old self, self)
    }
  }
  // Only a visit's ending or her moving the day changes when a machine is due.
  claim every pub method except [apply, move_due_day] {
    every id, was in (old @route).machines {
      if @route.machines.get(id) is some(machine) { machine.standing == was.standing }
    }
  }
  // Only a visit's ending changes whether it has a due day, or the wait and check that it owes.
  claim every pub method except [apply] {
    every id, was in (old @route).machines {
      if @route.machines.get(id) is some(machine) {
        machine.standing == was.standing
          or (was.standing is :due(_) and machine.standing is :due(_))
      }
    }
  }
  claim every pub method except [choose_machine, remove_machine] {
    @route.chosen == old @route.chosen
  }
  claim every pub method except [remove_machine] {
    every id, _ in (old @route).machines { @route.machines.has(id) }
  }
  // Until a visit that has begun ends, the route, the van and her entries stay as they are.
  claim every pub method {
    if old @is_under_way() and @has_running_visit() {
      identical(@route, old @route) and identical(@prep, old @prep)
    }
  }

pub spec fn entries_of(book: Logbook, id: MachineId) -> Entries? {
  if id == book.route.chosen { book.prep.entries() } else { book.route.set_aside.get(id) }
}

// The machine is as it was, but for a return day that has come.
pub spec fn is_untouched(id: MachineId, before: Logbook, after: Logbook) -> Bool {
  (some(was), some(now)) = (entries_of(before, id), entries_of(after, id)) else return false
  has_come = was.return_day is some(day) and day <= before.prep.day
  now.spirals == was.spirals
    and (now.return_day == was.return_day or (has_come and now.return_day is none))
    and after.route.machines.get(id)?.standing == before.route.machines.get(id)?.standing
}

// Until a visit ends, its plan is the one for the counts, van stock and return day that she
// confirmed, and its limits are the operator's.
pub spec fn follows_prep(book: Logbook) -> Bool {
  visit = book.visit else return true
  if visit.ending is not none { return true }
  book.prep.is_ready()
    and visit.door.limits == book.limits
    and visit.day == book.prep.day
    and visit.return_day == book.prep.return_day
    and every place, refill in visit.plan {
      is_planned_from(refill, book.prep.stocks[place], visit.return_day)
    }
}

// After an unsigned visit, the next needs a check until it begins, which only a reading can do.
pub spec fn keeps_check(book: Logbook) -> Bool {
  visit = book.visit else return true
  if book.route.here().standing is :unsigned(_)
      and visit.ending is none
      and visit.door.log.is_empty() {
    return visit.door.needs_check
  }

  true
}

// A visit starts with a check and the rest of a whole wait if the last was unsigned, and otherwise
// with neither. An ended visit's clock stands at its ending.
pub spec fn starts_after(visit: Visit, standing: Standing) -> Bool {
  door = visit.door
  if standing is :unsigned(last) {
    waited = ms_between(last.clock, door.clock)
    return door.needs_check and door.wait_left == max(last.limits.wait * 1000 - waited, 0)
  }

  not door.needs_check
}

pub fn Logbook.new(today: Day) -> Logbook {
  Logbook { route: Route.of_sample(), prep: Prep.of_sample(today) }
}

pub fn Logbook.replacing_lost(today: Day) -> Logbook {
  claim result.has_lost_limits

  Logbook { ..Logbook(today), has_lost_limits: true }
}

pub fn Logbook.has_running_visit(self) -> Bool { @visit is some(visit) and visit.ending is none }

pub fn Logbook.is_under_way(self) -> Bool {
  @visit is some(visit) and visit.has_begun() and visit.ending is none
}

// The door of this machine's last visit, if that ended unsigned and so may have left it warm.
pub fn Logbook.unsigned_door(self) -> Door? {
  if @route.here().standing is :unsigned(door) { door } else { none }
}

// The records of one machine, or of them all.
pub fn Logbook.records_of(self, machine: MachineId?) -> List<PastVisit> {
  @history.filter(past => machine is none or past.machine == machine)
}

pub fn Logbook.prepare(edit self, change: fn(edit Prep)) {
  if @visit is none { change(edit @prep) }
}

// She can edit the van at the depot too, where she may have a plan, or a record still showing.
pub fn Logbook.set_van(edit self, spiral: Spiral, van: List<Batch>) {
  spec was = (old @prep).stocks[Int(spiral)]
  claim if old @is_under_way() or van == was.van {
    identical(self, old self)
  } else {
    @prep.stocks == (old @prep).stocks.with_item_at(Int(spiral), Stock { ..was, van })
      and @prep.return_day == old @prep.return_day
      and not (@prep.is_van_checked or @prep.is_van_sample or @has_running_visit())
  }

  if @is_under_way() or van == @prep.stock(spiral).van { return }
  @replan()
  @prep.set_van(spiral, van)
}

pub fn Logbook.unconfirm_van(edit self) {
  claim @prep.stocks == old @prep.stocks and @prep.return_day == old @prep.return_day
  claim old @is_under_way() or not (@prep.is_van_checked or @has_running_visit())

  if @is_under_way() { return }
  @replan()
  @prep.unconfirm_van()
}

pub fn Logbook.start_visit(edit self, now: Moment) {
  claim if old @visit is not none { identical(self, old self) }
  claim if old @visit is none and @visit is some(visit) {
    @prep.return_day == visit.return_day
      and visit.door.limits == @limits
      and visit.door.clock == now
  }

  claim identical(@prep, old @prep)
  claim if old @visit is none {
    (@visit is not none) == (@prep.is_ready() and not @has_lost_limits) and follows_prep(self)
  }

  return_day = @prep.return_day else return
  if @visit is not none or not @prep.is_ready() or @has_lost_limits { return }
  door = if @unsigned_door() is some(last) {
    Door.recovering_from(last, @limits, now)
  } else {
    Door(@limits, now)
  }

  @visit = Visit(@prep.day, return_day, @prep.plan_for(return_day), door)
}

// Going back to the plan mustn't be a way to lose the door timer.
pub fn Logbook.replan(edit self) {
  claim if old @is_under_way() { identical(self, old self) }

  if @visit is some(visit) and not visit.has_begun() and visit.ending is none { @visit = none }
}

// A limit can't be raised to suit a reading that has already been taken.
pub fn Logbook.set_limits(edit self, limits: Limits, now: Moment) {
  claim if old @is_under_way() {
    identical(self, old self)
  } else {
    @limits == limits and not @has_lost_limits
  }

  claim if @visit is some(visit) { identical(@visit, old @visit) or visit.door.clock == now }

  if @is_under_way() { return }
  @limits = limits
  @has_lost_limits = false
  if @visit is not none {
    @replan()
    @start_visit(now)
  }
}

// The page does this to each logbook that it reads. A plan that was made on another day, and never
// begun, has to be confirmed again. One that an earlier release made gets any check that it lacks.
pub fn Logbook.catch_up_and_repair(edit self, today: Day) {
  claim every place, stock in @prep.stocks {
    was = (old @prep).stocks[place]
    stock.entries().last_load == was.entries().last_load
      and stock.entries().left == was.entries().left
      and (stock.van == was.van or old @prep.is_van_sample)
  }

  claim if old @is_under_way() { identical(self, old self) }
  claim keeps_check(self)

  if @is_under_way() { return }
  if today != @prep.day {
    @replan()
    @prep.start_day(today)
  }

  @repair_missing_check()
}

pub fn Logbook.next_visit(edit self) {
  claim identical(@prep, old @prep)
  claim if old @is_under_way() { identical(self, old self) }

  if @visit is some(visit) and visit.ending is not none { @visit = none }
}

pub fn Logbook.reset_sample(edit self) {
  claim if old @is_under_way() { identical(self, old self) }

  if @is_under_way() { return }
  @visit = none
  @prep = @prep.reset()
}
