// Everything that the page remembers, and how one visit leads to the next.
import json { Json }
import ./door { Door }
import ./entries { Entries }
import ./limits { Limits }
import ./prep { Prep, Stock, is_planned_from }
import ./refill { Day, Row, coils, held_in, lasts }
import ./route { MachineId, NameRefusal, Route, Standing }
import ./shelves { Spiral }
import ./van { Batch }
import ./visit { Visit, VisitEvent, ms_between, times_the_door }

pub const visits_kept = 200

// `name` is the one that the machine had when the visit ended.
pub data PastVisit is Json { machine: MachineId, name: Text, visit: Visit }

pub type Logbook {
  pub readonly limits: Limits = Limits {},
  pub readonly route: Route,
  // The van, and her entries and her visit at the chosen machine.
  pub readonly prep: Prep,
  pub readonly visit: Visit? = none,
  // The visits that have ended, newest first.
  pub readonly history: List<PastVisit> = [],
  // The limits are samples that replaced lost ones, and nobody has saved them since.
  pub readonly has_lost_limits: Bool = false,
}
  claim if @has_lost_limits { @visit is none }
  claim every pub method except [set_limits] { @has_lost_limits == old @has_lost_limits }
  claim every pub method {
    if follows_prep(old self) { follows_prep(self) }
  }
  // Once the door has been opened or a reading taken, nothing drops the visit, winds its timer back
  // or changes its terms.
  claim every pub method {
    if old @visit is some(before)
        and before.ending is none
        and (before.door.is_open or before.door.total_open > 0 or before.door.reading is not none) {
      @visit is some(after)
        and after.door.total_open >= before.door.total_open
        and after.door.limits == before.door.limits
        and identical(after.plan, before.plan)
    }
  }
  // Only an event does or answers for a step, renews the allowance, takes a reading or ends the
  // visit.
  claim every pub method except [apply] {
    if old @visit is some(before) and old @is_under_way() {
      @visit is some(after)
        and after.done == before.done
        and after.owes_answer == before.owes_answer
        and after.door.allowance_used >= before.door.allowance_used
        and after.door.reading == before.door.reading
        and (after.door.reading_age() else 0) >= (before.door.reading_age() else 0)
        and after.door.needs_check == before.door.needs_check
        and after.ending is none
    }
  }
  // Nothing but her reading lifts the check that follows an unsigned visit.
  claim every pub method {
    if keeps_check(old self) { keeps_check(self) }
  }
  // However a visit is planned again, its wait still runs from the last one's ending.
  claim every pub method except [apply, keep_time_seen, set_clock_back] {
    if @visit is some(visit) {
      identical(@visit, old @visit) or starts_after(visit, @route.here().standing)
    }
  }
  // Nothing else can lose the operator's limits, the records or her entries.
  claim every pub method except [set_limits] { @limits == old @limits }
  claim every pub method except [apply] { identical(@history, old @history) }
  claim every pub method except [
    prepare,
    set_van,
    unconfirm_van,
    catch_up,
    apply,
    reset_sample,
    choose_machine,
    remove_machine,
  ] { identical(@prep, old @prep) }
  claim every pub method except [prepare, choose_machine, remove_machine] {
    every place, stock in @prep.stocks {
      stock.entries().level == (old @prep).stocks[place].entries().level
    }
  }
  // Once the van isn't a sample, only her edits, a reset or a visit's ending changes it.
  claim every pub method except [prepare, set_van, apply, reset_sample] {
    old @prep.is_van_sample
      or every place, stock in @prep.stocks { stock.van == (old @prep).stocks[place].van }
  }
  claim every pub method except [reset_sample] {
    old @prep.is_van_sample or not @prep.is_van_sample
  }
  claim every pub method except [
    apply,
    add_machine,
    rename_machine,
    move_due_day,
    choose_machine,
    remove_machine,
  ] { identical(@route, old @route) }
  // Nothing done at one machine changes another's load, counts, fill levels, due day, wait or
  // check. Any machine's due day can be moved, so that method claims this for the one it's given.
  claim every pub method except [move_due_day] {
    every id, _ in (old @route).machines {
      id == old @route.chosen or not @route.machines.has(id) or is_untouched(id, old self, self)
    }
  }
  // Only a visit's ending or her moving the day changes when a machine is due.
  claim every pub method except [apply, move_due_day] {
    every id, was in (old @route).machines {
      if @route.machines.get(id) is some(machine) { machine.standing == was.standing }
    }
  }
  // Only a visit's ending changes whether it has a due day, or the wait and check that it owes.
  claim every pub method except [apply] {
    every id, was in (old @route).machines {
      if @route.machines.get(id) is some(machine) {
        machine.standing == was.standing
          or (was.standing is :due(_) and machine.standing is :due(_))
      }
    }
  }
  claim every pub method except [choose_machine, remove_machine] {
    @route.chosen == old @route.chosen
  }
  claim every pub method except [remove_machine] {
    every id, _ in (old @route).machines { @route.machines.has(id) }
  }
  // Until a visit that has begun ends, the route, the van and her entries stay as they are.
  claim every pub method {
    if old @is_under_way() and @has_running_visit() {
      identical(@route, old @route) and identical(@prep, old @prep)
    }
  }

pub spec fn entries_of(book: Logbook, id: MachineId) -> Entries? {
  if id == book.route.chosen { book.prep.entries() } else { book.route.set_aside.get(id) }
}

// The machine is as it was, but for a return day that has come.
pub spec fn is_untouched(id: MachineId, before: Logbook, after: Logbook) -> Bool {
  (some(was), some(now)) = (entries_of(before, id), entries_of(after, id)) else return false
  has_come = was.return_day is some(day) and day <= before.prep.day
  now.spirals == was.spirals
    and (now.return_day == was.return_day or (has_come and now.return_day is none))
    and after.route.machines.get(id)?.standing == before.route.machines.get(id)?.standing
}

// Until a visit ends, its plan is the one for the counts, van stock and return day that she
// confirmed, and its limits are the operator's.
pub spec fn follows_prep(book: Logbook) -> Bool {
  visit = book.visit else return true
  if visit.ending is not none { return true }
  book.prep.is_ready()
    and visit.door.limits == book.limits
    and visit.day == book.prep.day
    and visit.return_day == book.prep.return_day
    and every place, refill in visit.plan {
      is_planned_from(refill, book.prep.stocks[place], visit.return_day)
    }
}

// After an unsigned visit, the next needs a check until it begins, which only a reading can do.
pub spec fn keeps_check(book: Logbook) -> Bool {
  visit = book.visit else return true
  if book.route.here().standing is :unsigned(_)
      and visit.ending is none
      and visit.door.log.is_empty() {
    return visit.door.needs_check
  }

  true
}

// A visit starts with a check and the rest of a whole wait if the last was unsigned, and otherwise
// with neither. An ended visit's clock stands at its ending.
pub spec fn starts_after(visit: Visit, standing: Standing) -> Bool {
  door = visit.door
  if standing is :unsigned(last) {
    waited = ms_between(last.clock, door.clock)
    return door.needs_check and door.wait_left == max(last.limits.wait * 1000 - waited, 0)
  }

  not door.needs_check
}

pub Logbook is Json {
  is_saved = true
  version = 2

  fn upgrade(take old: LogbookV1) -> Logbook {
    var route = Route.of_sample()
    if old.history.first() is some(last) { route.set_standing(standing_after(last)) }
    Logbook {
      limits: old.limits,
      prep: old.prep,
      visit: old.visit,
      history: old.history.map(visit => record_of(visit, route)),
      route,
      has_lost_limits: old.has_lost_limits,
    }
  }
}

// This was saved when the page knew only one machine.
type LogbookV1 {
  limits: Limits = Limits {},
  prep: Prep,
  visit: Visit? = none,
  history: List<Visit> = [],
  has_lost_limits: Bool = false,
}
  claim if @has_lost_limits { @visit is none }

pub LogbookV1 is Json

fn standing_after(ended: Visit) -> Standing {
  if ended.ending is some(:signed(_)) { :due(ended.return_day) } else { :unsigned(ended.door) }
}

fn record_of(visit: Visit, route: Route) -> PastVisit {
  PastVisit { machine: route.chosen, name: route.here().name, visit }
}

pub fn Logbook.new(today: Day) -> Logbook {
  Logbook { route: Route.of_sample(), prep: Prep.of_sample(today) }
}

pub fn Logbook.replacing_lost(today: Day) -> Logbook {
  claim result.has_lost_limits

  Logbook { ..Logbook(today), has_lost_limits: true }
}

pub fn Logbook.has_running_visit(self) -> Bool { @visit is some(visit) and visit.ending is none }

pub fn Logbook.is_under_way(self) -> Bool {
  @visit is some(visit) and visit.has_begun() and visit.ending is none
}

// The door of this machine's last visit, if that ended unsigned and so may have left it warm.
pub fn Logbook.unsigned_door(self) -> Door? {
  if @route.here().standing is :unsigned(door) { door } else { none }
}

// The records of one machine, or of them all.
pub fn Logbook.records_of(self, machine: MachineId?) -> List<PastVisit> {
  @history.filter(past => machine is none or past.machine == machine)
}

pub fn Logbook.prepare(edit self, change: fn(edit Prep)) {
  if @visit is none { change(edit @prep) }
}

// She can edit the van at the depot too, where she may have a plan, or a record still showing.
pub fn Logbook.set_van(edit self, spiral: Spiral, van: List<Batch>) {
  spec was = (old @prep).stocks[Int(spiral)]
  claim if old @is_under_way() or van == was.van {
    identical(self, old self)
  } else {
    @prep.stocks == (old @prep).stocks.with_item_at(Int(spiral), Stock { ..was, van })
      and @prep.return_day == old @prep.return_day
      and not (@prep.is_van_checked or @prep.is_van_sample or @has_running_visit())
  }

  if @is_under_way() or van == @prep.stock(spiral).van { return }
  @replan()
  @prep.set_van(spiral, van)
}

pub fn Logbook.unconfirm_van(edit self) {
  claim @prep.stocks == old @prep.stocks and @prep.return_day == old @prep.return_day
  claim old @is_under_way() or not (@prep.is_van_checked or @has_running_visit())

  if @is_under_way() { return }
  @replan()
  @prep.unconfirm_van()
}

pub fn Logbook.start_visit(edit self, now: Moment) {
  claim if old @visit is not none { identical(self, old self) }
  claim if old @visit is none and @visit is some(visit) {
    @prep.return_day == visit.return_day
      and visit.door.limits == @limits
      and visit.door.clock == now
  }

  claim identical(@prep, old @prep)
  claim if old @visit is none {
    (@visit is not none) == (@prep.is_ready() and not @has_lost_limits) and follows_prep(self)
  }

  return_day = @prep.return_day else return
  if @visit is not none or not @prep.is_ready() or @has_lost_limits { return }
  door = if @unsigned_door() is some(last) {
    Door.recovering_from(last, @limits, now)
  } else {
    Door(@limits, now)
  }

  @visit = Visit(@prep.day, return_day, @prep.plan_for(return_day), door)
}

// Going back to the plan mustn't be a way to lose the door timer.
pub fn Logbook.replan(edit self) {
  claim if old @is_under_way() { identical(self, old self) }

  if @visit is some(visit) and not visit.has_begun() and visit.ending is none { @visit = none }
}

// A limit can't be raised to suit a reading that has already been taken.
pub fn Logbook.set_limits(edit self, limits: Limits, now: Moment) {
  claim if old @is_under_way() {
    identical(self, old self)
  } else {
    @limits == limits and not @has_lost_limits
  }

  claim if @visit is some(visit) { identical(@visit, old @visit) or visit.door.clock == now }

  if @is_under_way() { return }
  @limits = limits
  @has_lost_limits = false
  if @visit is not none {
    @replan()
    @start_visit(now)
  }
}

// A plan that was made on another day, and never begun, has to be confirmed again.
pub fn Logbook.catch_up(edit self, today: Day) {
  claim every place, stock in @prep.stocks {
    was = (old @prep).stocks[place]
    stock.entries().last_load == was.entries().last_load
      and stock.entries().left == was.entries().left
      and (stock.van == was.van or old @prep.is_van_sample)
  }

  claim if old @is_under_way() { identical(self, old self) }
  claim keeps_check(self)

  if @is_under_way() { return }
  if today != @prep.day {
    @replan()
    @prep.start_day(today)
  } else if @visit is some(visit) and not visit.door.needs_check and @unsigned_door() is not none {
    // An earlier release may have planned this one, without the check.
    planned_at = visit.door.clock
    @replan()
    @start_visit(planned_at)
  }
}

spec fn is_safe_until(row: Row, return_day: Day) -> Bool {
  every coil, held in row {
    held is some(day)
      and day >= return_day
      and every ahead in 0..coil { row[ahead] is some(sold_first) and sold_first <= day }
  }
}

pub fn Logbook.apply(edit self, event: VisitEvent, now: Moment, today: Day) {
  claim if old @visit is some(before) {
    @visit is some(after) and after.door.total_open >= before.door.total_open
  }

  claim if old @visit is some(before) and before.ending is none {
    @visit is some(after) and times_the_door(before.door, event, now, after.door)
  }

  // The event is passed on as it is, so all that Visit.apply claims is true here too. But after the
  // return day, a step or a signature only brings the timer up to date. Until then, so does ending
  // the visit while she owes an answer.
  claim if old @visit is some(before) {
    is_refused = if today > before.return_day {
      event is :finish_step | :answer(_) | :sign_off(_)
    } else {
      before.owes_answer and event is :abandon(_)
    }

    @visit == before.after(if is_refused { :tick } else { event }, now)
  }

  // The van and the machine are never settled over a step that she may have finished, unless it's
  // too late to ask.
  claim if old @has_running_visit() and @visit is some(ended) and ended.ending is not none {
    not ended.owes_answer or today > ended.return_day
  }

  // Her answer leaves the timer, the wait and the check just where the clock has brought them.
  claim if old @visit is some(before) and event is :answer(_) {
    @visit is some(after) and after.door == before.after(:tick, now).door
  }

  // She never opens a machine that an unsigned visit may have left warm.
  claim if keeps_check(old self)
      and (old @route).here().standing is :unsigned(_)
      and old @visit is some(before)
      and before.ending is none
      and before.door.log.is_empty() {
    has_waited = ms_between(before.door.clock, now) >= before.door.wait_left
    is_cold = event is :record(celsius) and celsius <= before.door.limits.warmest
    @visit is some(after)
      and not after.door.is_open
      and after.door.needs_check == not (has_waited and is_cold)
      and (has_waited or after.ending is none)
  }

  // When a visit ends, the next one's last load is what it left, coil by coil, and has to be
  // counted.
  spec was_running = old @visit is some(before) and before.ending is none
  claim if was_running and @visit is some(ended) and ended.ending is not none {
    @prep.counted.is_empty() and every spiral: Spiral {
      every coil in 0..coils {
        held_in(@prep.stocks[Int(spiral)].entries().last_load, coil) == ended.left_in(spiral, coil)
      }
    }
  } else {
    identical(@prep, old @prep)
      and identical(@history, old @history)
      and identical(@route, old @route)
  }

  // The machine is then due on the return day, or else owes a check. The record has its name.
  claim if was_running and @visit is some(ended) and ended.ending is some(ending) {
    here = @route.here()
    (if ending is :signed(_) {
      here.standing == :due(ended.return_day)
    } else {
      here.standing == :unsigned(ended.door)
    }) and @history.first() == PastVisit { machine: @route.chosen, name: here.name, visit: ended }
  }

  // The van loses just the packs that she loaded, and has to be confirmed again.
  claim if follows_prep(old self)
      and was_running
      and @visit is some(ended)
      and ended.ending is not none {
    not @prep.is_van_checked and every spiral: Spiral {
      every day: Day {
        @prep.stocks[Int(spiral)].in_van(day)
          == (old @prep).stocks[Int(spiral)].in_van(day) - ended.loaded_into(spiral, day)
      }
    }
  }

  // A new record pushes out only the oldest, and only when 200 are kept already.
  claim if was_running and @visit is some(ended) and ended.ending is not none {
    @history.size == min(old @history.size + 1, 200)
      and every place in 1..@history.size { @history[place] == (old @history)[place - 1] }
  }

  // She never signs for a machine that would sell food out of order or out of date.
  claim if was_running and @visit is some(ended) and ended.ending is some(:signed(_)) {
    every stock in @prep.stocks {
      is_safe_until(stock.entries().last_load, max(ended.return_day, today))
    }
  }

  // Nor for a temperature that was taken over ten minutes ago.
  claim if was_running and @visit is some(ended) and ended.ending is some(:signed(_)) {
    ended.door.clock == now and ended.door.reading_age() is some(age) and age <= 10 * 60 * 1000
  }

  // Nor does she do a step of a plan that keeps or loads food that has already expired.
  claim if old @visit is some(before) and @visit is some(after) and after.done != before.done {
    every refill in after.plan {
      every pack in refill.packs { pack.use_by >= today }
    }
  }

  edit visit = @visit else return
  if visit.ending is not none { return }
  is_too_late = visit.has_lapsed(today) and event is :finish_step | :answer(_) | :sign_off(_)
  if is_too_late or (visit.is_asking(today) and event is :abandon(_)) {
    visit.apply(:tick, now)
    return
  }

  visit.apply(event, now)
  if visit.ending is none { return }

  @prep = @prep.after_visit(visit.outcomes())
  @route.set_standing(standing_after(visit))
  @history.insert(0, record_of(visit, @route))
  @history.truncate(visits_kept)
}

fn Logbook.tick(edit self, now: Moment) {
  if edit @visit is some(visit) { visit.apply(:tick, now) }
}

// Brings the timer up to a time that one tab saw, when the door's clock stood at `door_clock`. If
// that has moved, another tab has saved since, perhaps after the device's clock was set back. Going
// by `seen` would then count the whole jump as time that had passed.
pub fn Logbook.keep_time_seen(edit self, door_clock: Moment, seen: Moment) {
  claim if old @visit is some(before) {
    @visit is some(after)
      and after.door.wait_left >= before.door.wait_left - ms_between(before.door.clock, seen)
  }

  if @visit?.door.clock == door_clock { @tick(seen) }
}

// The device's clock says `new_time`, and would say `old_time` if it hadn't been set back.
pub fn Logbook.set_clock_back(edit self, door_clock: Moment, old_time: Moment, new_time: Moment) {
  // The timer gains the time up to the change, never the jump, and goes on from the new time.
  claim if old @visit is some(before) and before.door.is_open and new_time <= old_time {
    until = if before.door.clock == door_clock { old_time } else { new_time }
    @visit is some(after)
      and after.door.clock == new_time
      and after.door.total_open == before.door.total_open + ms_between(before.door.clock, until)
  }

  // Nor does the jump come off a wait.
  claim if old @visit is some(before) and new_time <= old_time {
    until = if before.door.clock == door_clock { old_time } else { new_time }
    @visit is some(after)
      and after.door.wait_left >= before.door.wait_left - ms_between(before.door.clock, until)
  }

  @keep_time_seen(door_clock, old_time)
  @tick(new_time)
}

pub fn Logbook.next_visit(edit self) {
  claim identical(@prep, old @prep)
  claim if old @is_under_way() { identical(self, old self) }

  if @visit is some(visit) and visit.ending is not none { @visit = none }
}

pub fn Logbook.reset_sample(edit self) {
  claim if old @is_under_way() { identical(self, old self) }

  if @is_under_way() { return }
  @visit = none
  @prep = @prep.reset()
}

pub fn Logbook.add_machine(edit self, name: Str) -> NameRefusal? {
  if @is_under_way() { :visit_under_way } else { @route.add(name) }
}

pub fn Logbook.rename_machine(edit self, id: MachineId, name: Str) -> NameRefusal? {
  if @is_under_way() { :visit_under_way } else { @route.rename(id, name) }
}

// The machine holds no pack that's dated before that day.
spec fn lasts_until(book: Logbook, id: MachineId, day: Day) -> Bool {
  entries = entries_of(book, id) else return false
  every use_by: Day { use_by >= day or not entries.holds(use_by) }
}

fn Logbook.earliest_use_by(self, id: MachineId) -> Day? {
  entries = if id == @route.chosen { @prep.entries() } else { @route.set_aside[id] }
  entries.earliest_use_by()
}

// The earliest use-by date in a machine that has a due day, if that's before the day or has passed.
pub fn Logbook.expiring_food(self, id: MachineId, today: Day) -> Day? {
  // However its counts, dates or due day came about, a machine is left unmarked just when its food
  // lasts.
  claim if @route.machines.get(id)?.standing is some(:due(due)) {
    (result is none) == (lasts_until(self, id, due) and lasts_until(self, id, today))
  } else {
    result is none
  }

  claim if result is some(use_by) {
    entries_of(self, id) is some(kept) and kept.holds(use_by) and lasts_until(self, id, use_by)
  }

  due = try @route.due_day(id)
  use_by = try @earliest_use_by(id)
  if lasts(use_by, max(due, today)) { none } else { use_by }
}

pub type DueDayRefusal =
  | visit_under_way
  | no_due_day
  | past_day
  | food_expires(use_by: Day)
  | food_expired

pub fn Logbook.move_due_day(edit self, id: MachineId, day: Day, today: Day) -> DueDayRefusal? {
  spec is_allowed = (old @route).machines.get(id)?.standing is some(:due(due))
    and not old @is_under_way()
    and day >= today
    and (day <= due or lasts_until(old self, id, day))
  claim (result is none) == is_allowed
  claim if result is none {
    @route.machines.get(id)?.standing == :due(day)
  } else {
    identical(self, old self)
  }

  // A last day that she's given is one that she can pick. Otherwise she's told that food has
  // expired.
  claim if result is some(:food_expires(last_day)) {
    last_day >= today and lasts_until(old self, id, last_day)
  }

  claim if result == :food_expired { not lasts_until(old self, id, today) }

  // It changes no record, pack, entry, confirmation or plan, and no other machine.
  claim identical(self, Logbook { ..old self, route: @route })
  claim identical(@route.set_aside, old @route.set_aside)
  claim every other, was in (old @route).machines {
    @route.machines.get(other) is some(machine)
      and machine.name == was.name
      and (other == id or machine.standing == was.standing)
  }

  // No pack that would have lasted until she was due is left to expire before she's back.
  claim if entries_of(self, id) is some(kept)
      and (old @route).due_day(id) is some(before)
      and @route.due_day(id) is some(after) {
    every use_by: Day { not (kept.holds(use_by) and before <= use_by < after) }
  }

  if @is_under_way() { return :visit_under_way }
  due = @route.due_day(id) else return :no_due_day
  if day < today { return :past_day }

  // Moving the day pulls nothing, so she can put it off only for as long as the food lasts.
  if day > due and @earliest_use_by(id) is some(use_by) and not lasts(use_by, day) {
    return if lasts(use_by, today) { :food_expires(use_by) } else { :food_expired }
  }

  @route.set_due_day(id, day)
  none
}

pub fn Logbook.choose_machine(edit self, id: MachineId) {
  claim if not old @is_under_way() and id != old @route.chosen and (old @route).machines.has(id) {
    @route.chosen == id
      and is_untouched(old @route.chosen, old self, self)
      and @visit is none
      and @prep.counted.is_empty()
      and not @prep.is_van_checked
      and @prep.laid_out.is_empty()
  } else {
    identical(self, old self)
  }

  if @is_under_way() { return }
  entries = @route.choose(id, @prep.entries()) else return
  @visit = none
  @prep = @prep.with_entries(entries)
}

pub fn Logbook.remove_machine(edit self, id: MachineId) {
  claim every other, _ in (old @route).machines { other == id or @route.machines.has(other) }
  claim if id != old @route.chosen {
    @route.chosen == old @route.chosen
      and identical(@prep, old @prep)
      and identical(@visit, old @visit)
  }

  claim if not old @is_under_way() and (any other, _ in (old @route).machines { other != id }) {
    not @route.machines.has(id)
  }

  if @is_under_way() { return }
  if id == @route.chosen {
    next = @route.listed().first_where(other => other != id) else return
    @choose_machine(next)
  }

  @route.remove(id)
}
