// A visit, from the moment that its plan is fixed until it's signed off.
import json { Json }
import ./door { Door }
import ./limits { Celsius }
import ./refill { Day, Pack, Refill, Row, coils, count_new, held_in }
import ./shelves { Spiral, spiral_count }
import ./steps { Plan, Step, Task, is_needed, steps_for }

pub type Ending = signed(driver: Text) | abandoned(reason: Text)
pub Ending is Json

// What she does during a visit, or just time passing.
pub type VisitEvent =
  | tick
  | back
  | forward
  | finish_step
  | open_door
  | shut_door
  | answer(is_finished: Bool)
  | record(Celsius)
  | sign_off(driver: Text)
  | abandon(reason: Text)

pub type Visit {
  pub readonly day: Day,
  pub readonly return_day: Day,
  pub readonly plan: Plan,
  pub readonly door: Door,
  // How many steps she has done.
  pub readonly done: Int = 0,
  // How many she had done when she last opened the door.
  pub readonly done_at_opening: Int = 0,
  // The step that she's looking at. One past the last is the closing check.
  pub readonly showing: Int = 0,
  // She shut the door with the allowance spent, and hasn't said whether she finished the next step.
  pub readonly owes_answer: Bool = false,
  pub readonly ending: Ending? = none,
}
  claim every refill in @plan { refill.return_day == @return_day }
  claim 0 <= @done <= steps_for(@plan).size and 0 <= @showing <= steps_for(@plan).size
  claim if @owes_answer { not @door.is_open and @done < steps_for(@plan).size }
  // The timer stops when a visit ends, so it can't end with the door open.
  claim if @ending is not none { not @door.is_open }
  // A signed visit has every step done, and a cold enough reading from after the door last shut.
  claim if @ending is some(:signed(_)) {
    @done == steps_for(@plan).size
      and not @door.is_open
      and @door.reading is some(celsius)
      and celsius <= @door.limits.warmest
  }

pub Visit is Json

pub fn Visit.new(day: Day, return_day: Day, plan: Plan, take door: Door) -> Visit {
  proved require every refill in plan { refill.return_day == return_day }

  Visit { day, return_day, plan, door }
}

pub fn Visit.steps(self) -> List<Step> { steps_for(@plan) }

pub fn Visit.is_all_done(self) -> Bool { @done == @steps().size }

// Until the door has been opened or a reading taken, there's nothing to lose by planning again.
pub fn Visit.has_begun(self) -> Bool { not @door.log.is_empty() }

// The plan only makes sure that food lasts until the return day.
pub fn Visit.has_lapsed(self, today: Day) -> Bool { today > @return_day }

// Past the return day no step can be marked done, so there's nothing to ask.
pub fn Visit.is_asking(self, today: Day) -> Bool { @owes_answer and not @has_lapsed(today) }

// The door only shuts with every shelf in, so this is the step that finds them so.
pub fn Visit.first_step_of_opening(self) -> Int {
  if @door.is_open { @done_at_opening } else { @done }
}

// She may read ahead while the door is shut. While it's open, only doing a step gets her past it.
pub fn Visit.can_go_forward(self) -> Bool {
  @showing < @done or (not @door.is_open and @showing + 1 < @steps().size)
}

pub fn Visit.can_sign_off(self) -> Bool {
  @is_all_done() and @door.has_fresh_reading() and not @door.needs_check
}

// Ending during a wait that the last visit left would swap that for this one's, which may be
// shorter.
fn Visit.can_abandon(self) -> Bool { not @door.is_open and (@has_begun() or @door.wait_left == 0) }

// A clock that has gone back counts as no time.
pub spec fn ms_between(from: Moment, to: Moment) -> Int { max((to - from).ms(), 0) }

// The timer gains just the time for which the door has stood open since the last event, and the
// next event counts from this one. Only she opens or shuts the door.
pub spec fn times_the_door(before: Door, event: VisitEvent, now: Moment, after: Door) -> Bool {
  stood_open = if before.is_open { ms_between(before.clock, now) } else { 0 }
  is_open = match event {
    :open_door => not before.needs_check
    :shut_door => false
    else => before.is_open
  }

  after.total_open == before.total_open + stood_open
    and after.clock == now
    and after.is_open == is_open
}

// A reading that still stands has grown older by all the time that has passed.
spec fn ages_the_reading(before: Door, after: Door) -> Bool {
  age = after.reading_age() else return true
  before.reading_age() is some(was) and age == was + ms_between(before.clock, after.clock)
}

// The only way to change a visit. An event that isn't allowed just now only brings the timer up to
// date.
pub fn Visit.apply(edit self, event: VisitEvent, now: Moment) {
  // Nothing winds the timer back, or changes the limits or the plan.
  claim @door.total_open >= old @door.total_open
  claim @door.limits == old @door.limits and identical(@plan, old @plan)

  spec was = old @door
  spec is_running = old @ending is none
  claim if is_running { times_the_door(was, event, now, @door) }

  // All of that time comes off the allowance. Only a cold reading after a whole wait renews it.
  spec has_waited = ms_between(was.clock, now) >= was.wait_left
  spec has_recovered = is_running
    and was.needs_check
    and has_waited
    and event is :record(celsius)
    and celsius <= was.limits.warmest
  claim if has_recovered {
    @door.allowance_used == 0 and not @door.needs_check
  } else {
    @door.allowance_used - was.allowance_used == @door.total_open - was.total_open
      and (@door.needs_check or not was.needs_check)
  }

  claim if @door.needs_check and not was.needs_check { @door.wait_left == was.limits.wait * 1000 }
  claim @door.wait_left >= was.wait_left - ms_between(was.clock, now)

  // The reading is the latest that she entered with the door shut and no wait left.
  claim if is_running and not was.is_open and has_waited and event is :record(celsius) {
    @door.reading == celsius
      and @door.reading_age() == 0
      and (celsius <= was.limits.warmest or @door.wait_left == was.limits.wait * 1000)
  } else {
    @door.reading == (if @door.is_open { none } else { was.reading })
      and ages_the_reading(was, @door)
  }

  // Going back leaves the timer running, and gives back none of the allowance.
  claim if event == :back {
    @door.is_open == old @door.is_open
      and @door.allowance_used >= old @door.allowance_used
      and @door.needs_check == old @door.needs_check
      and @done == old @done
  }

  // She's asked once each time that she shuts the door with the allowance spent and a step to do.
  // Only her answer or reopening the door settles it.
  spec has_allowance = was.allowance_used + ms_between(was.clock, now) < was.limits.allowance * 1000
  spec is_asked = event == :shut_door
    and was.is_open
    and not has_allowance
    and old @done < steps_for(old @plan).size
  claim if is_running {
    @owes_answer
      == (is_asked or (old @owes_answer and event is not :answer(_) and not @door.is_open))
  }

  // Steps are done one at a time, and only when she says so: with the door open and some allowance
  // left, or in answer to that question.
  spec says_done =
    event == :finish_step and was.is_open and has_allowance and old @showing == old @done
  spec says_yes = is_running and event == :answer(true) and old @owes_answer
  claim if says_done or says_yes {
    @done == min(old @done + 1, steps_for(@plan).size)
  } else {
    @done == old @done
  }

  // Only she signs, and a visit that meets the rules is never refused.
  spec is_fit_to_sign = old @done == steps_for(old @plan).size
    and was.reading is some(celsius)
    and celsius <= was.limits.warmest
    and was.reading_age() is some(age)
    and age + ms_between(was.clock, now) <= 10 * 60 * 1000
  claim if is_running {
    (@ending is some(:signed(_))) == (event is :sign_off(_) and is_fit_to_sign)
  }

  claim if old @ending is not none { identical(self, old self) }

  if @ending is not none { return }
  @door.tick(now)
  match event {
    :tick => {}
    :back => @showing = max(@showing - 1, 0)
    :forward => if @can_go_forward() { @showing += 1 }
    :finish_step => @finish_step()
    :open_door => @open_door()
    :shut_door => @shut_door()
    :answer(is_finished) => @answer(is_finished)
    :record(celsius) => @door.record(celsius)
    :sign_off(driver) => if @can_sign_off() { @ending = :signed(driver) }
    :abandon(reason) => if @can_abandon() { @ending = :abandoned(reason) }
  }
}

pub fn Visit.after(take self, event: VisitEvent, now: Moment) -> Visit {
  @apply(event, now)
  self
}

fn Visit.finish_step(edit self) {
  if @door.phase() != :open or @showing != @done or @is_all_done() { return }
  @done += 1
  @showing = @done
}

fn Visit.open_door(edit self) {
  proved require @ending is none

  if @door.phase() == :ready { (@done_at_opening, @owes_answer) = (@done, false) }
  @door.open()
  @showing = min(@showing, @done)
}

fn Visit.shut_door(edit self) {
  was_cut_short = @door.phase() == :overdue and not @is_all_done()
  @door.shut()
  if was_cut_short { @owes_answer = true }
}

fn Visit.answer(edit self, is_finished: Bool) {
  if not @owes_answer { return }
  @owes_answer = false
  if is_finished { (@done, @showing) = (@done + 1, @done + 1) }
}

// What has really happened to a spiral, going by the steps that are done.
pub data Outcome { row: Row, pulled: Int = 0, loaded: List<Pack> = [] }

// What's in a coil. Only a step that she has done changes that: clearing leaves the old packs in
// their planned coils and the rest empty, and loading puts the new packs in theirs.
pub spec fn Visit.left_in(self, spiral: Spiral, coil: Int) -> Day? {
  refill = @plan[Int(spiral)]
  steps_done = steps_for(@plan)[..@done]
  if refill.packs.get(coil) is some(pack) {
    task: Task = if pack.from is none { :load } else { :clear }
    if steps_done.has(Step { spiral, task }) { return pack.use_by }
  }

  if steps_done.has(Step { spiral, task: :clear }) { none } else { held_in(refill.found, coil) }
}

// How many packs of a date she has put in a spiral: none, until its load step is marked done.
pub spec fn Visit.loaded_into(self, spiral: Spiral, day: Day) -> Int {
  is_done = steps_for(@plan)[..@done].has(Step { spiral, task: :load })
  if is_done { count_new(@plan[Int(spiral)].packs, day) } else { 0 }
}

pub fn Visit.outcomes(self) -> List<Outcome> {
  claim result.size == spiral_count
  claim every spiral: Spiral {
    every day: Day {
      result[Int(spiral)].loaded.count(pack => pack.use_by == day) == @loaded_into(spiral, day)
    }
  }

  claim every spiral: Spiral {
    every coil in 0..coils {
      held_in(result[Int(spiral)].row, coil) == @left_in(spiral, coil)
    }
  }

  claim if @done == steps_for(@plan).size {
    every place, refill in @plan {
      result[place].row == refill.packs.map(pack => some(pack.use_by))
    }
  }

  steps = @steps()
  Spiral.all.map(spiral => @outcome(spiral, steps))
}

fn Visit.outcome(self, spiral: Spiral, steps: [Step]) -> Outcome {
  proved require steps == steps_for(@plan)
  claim every coil in 0..coils { held_in(result.row, coil) == @left_in(spiral, coil) }
  claim every day: Day {
    result.loaded.count(pack => pack.use_by == day) == @loaded_into(spiral, day)
  }

  claim if @done == steps.size {
    result.row == @plan[Int(spiral)].packs.map(pack => some(pack.use_by))
  }

  refill = @plan[Int(spiral)]
  to_do = steps[@done..]

  // No step is listed twice, so one that's needed is either done or still to do.
  spec clear = Step { spiral, task: :clear }
  spec load = Step { spiral, task: :load }
  prove steps[..@done].has(clear) == (is_needed(refill, :clear) and not to_do.has(clear))
  prove steps[..@done].has(load) == (is_needed(refill, :load) and not to_do.has(load))

  if to_do.has(Step { spiral, task: :clear }) { return Outcome { row: refill.found } }
  pulled = refill.pulled().size
  if to_do.has(Step { spiral, task: :load }) {
    // The old packs are in their final coils already, with gaps where the new ones were to go.
    row = refill.packs.map(pack => if pack.is_new() { none } else { some(pack.use_by) })
    return Outcome { row, pulled }
  }

  Outcome { row: refill.packs.map(pack => some(pack.use_by)), pulled, loaded: refill.loaded() }
}
