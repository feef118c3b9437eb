// A visit, from the moment that its plan is fixed until it's signed off.
import json { Json }
import ./door { Door }
import ./limits { Celsius, Limits }
import ./machine { Spiral, spiral_count }
import ./refill { Day, Refill, Row, coils, held_in }
import ./steps { Plan, Step, Task, is_needed, rank, steps_for }

pub type Ending = signed(driver: Text) | abandoned(reason: Text)
pub Ending is Json

pub type Move =
  | tick
  | back
  | forward
  | finish_step
  | open_door
  | shut_door
  | record(Celsius)
  | sign_off(driver: Text)
  | abandon(reason: Text)

pub type Visit {
  pub readonly day: Day,
  pub readonly return_day: Day,
  pub readonly plan: Plan,
  pub readonly door: Door,
  // How many steps she has done.
  pub readonly done: Int = 0,
  // The step that she's looking at. One past the last is the closing check.
  pub readonly showing: Int = 0,
  pub readonly ending: Ending? = none,
}
  claim every refill in @plan { refill.return_day == @return_day }
  claim 0 <= @done <= steps_for(@plan).size and 0 <= @showing <= steps_for(@plan).size
  // A signed visit has every step done, and a cold enough reading from after the door last shut.
  claim if @ending is some(:signed(_)) {
    @done == steps_for(@plan).size
      and not @door.is_open
      and @door.reading is some(celsius)
      and celsius <= @door.limits.warmest
  }

pub Visit is Json

pub fn Visit.new(day: Day, return_day: Day, plan: Plan, limits: Limits, now: Moment) -> Visit {
  proved require every refill in plan { refill.return_day == return_day }

  Visit { day, return_day, plan, door: Door(limits, now) }
}

pub fn Visit.steps(self) -> List<Step> { steps_for(@plan) }

pub fn Visit.is_all_done(self) -> Bool { @done == @steps().size }

// Until the door has been opened or a reading taken, there's nothing to lose by planning again.
pub fn Visit.has_begun(self) -> Bool { not @door.log.is_empty() }

// She may read ahead while the door is shut. While it's open, only doing a step gets her past it.
pub fn Visit.can_go_forward(self) -> Bool {
  @showing < @done or (not @door.is_open and @showing + 1 < @steps().size)
}

pub fn Visit.can_sign_off(self) -> Bool {
  @is_all_done() and @door.reading is not none and not @door.needs_check
}

// The only way to change a visit. A move that isn't allowed just now only brings the timer up to
// date.
pub fn Visit.apply(edit self, move: Move, now: Moment) {
  // Nothing winds the timer back, or changes the limits or the plan.
  claim @door.total_open >= old @door.total_open
  claim @door.limits == old @door.limits and identical(@plan, old @plan)

  // Going back leaves the timer running, and gives back none of the allowance.
  claim if move == :back {
    @door.is_open == old @door.is_open
      and @door.allowance_used >= old @door.allowance_used
      and @door.needs_check == old @door.needs_check
      and @done == old @done
  }

  // Steps are done one at a time, and only with the door open and some allowance left.
  claim if @done != old @done {
    @done == old @done + 1
      and @door.is_open
      and @door.allowance_used < @door.limits.allowance * 1000
  }

  claim if old @ending is not none { identical(self, old self) }

  if @ending is not none { return }
  @door.tick(now)
  match move {
    :tick => {}
    :back => @showing = max(@showing - 1, 0)
    :forward => if @can_go_forward() { @showing += 1 }
    :finish_step => @finish_step()
    :open_door => @open_door()
    :shut_door => @door.shut()
    :record(celsius) => @door.record(celsius)
    :sign_off(driver) => if @can_sign_off() { @ending = :signed(driver) }
    :abandon(reason) => if not @door.is_open { @ending = :abandoned(reason) }
  }
}

fn Visit.finish_step(edit self) {
  if @door.phase() != :open or @showing != @done or @is_all_done() { return }
  @done += 1
  @showing = @done
}

fn Visit.open_door(edit self) {
  proved require @ending is none

  @door.open()
  @showing = min(@showing, @done)
}

// What has really happened to a spiral, going by the steps that are done.
pub data Outcome { row: Row, pulled: Int = 0, loaded: Int = 0 }

// What's in a coil. Only a step that she has done changes that: clearing leaves the old packs in
// their planned coils and the rest empty, and loading puts the new packs in theirs.
pub spec fn Visit.left_in(self, spiral: Spiral, coil: Int) -> Day? {
  refill = @plan[Int(spiral)]
  steps_done = steps_for(@plan)[..@done]
  if refill.packs.get(coil) is some(pack) {
    task: Task = if pack.from is none { :load } else { :clear }
    if steps_done.has(Step { spiral, task }) { return pack.use_by }
  }

  if steps_done.has(Step { spiral, task: :clear }) { none } else { held_in(refill.found, coil) }
}

pub fn Visit.outcomes(self) -> List<Outcome> {
  claim result.size == spiral_count
  claim every spiral: Spiral {
    every coil in 0..coils {
      held_in(result[Int(spiral)].row, coil) == @left_in(spiral, coil)
    }
  }

  claim if @done == steps_for(@plan).size {
    every place, refill in @plan {
      result[place].row == refill.packs.map(pack => some(pack.use_by))
    }
  }

  steps = @steps()
  Spiral.all.map(spiral => @outcome(spiral, steps))
}

proof fn stands_as_planned(refill: Refill, coil: Int) {
  require not is_needed(refill, :clear) and 0 <= coil < coils
  claim held_in(refill.found, coil)
    == (if refill.packs.get(coil) is some(pack) and pack.from is not none {
      some(pack.use_by)
    } else {
      none
    })

  if held_in(refill.found, coil) is some(day) {
    prove day >= refill.return_day
    prove refill.packs.count(pack => pack.from == coil) == 1
    prove any pack in refill.packs { pack.from == coil }
  }
}

fn Visit.outcome(self, spiral: Spiral, steps: [Step]) -> Outcome {
  proved require steps == steps_for(@plan)
  claim every coil in 0..coils { held_in(result.row, coil) == @left_in(spiral, coil) }
  claim if @done == steps.size {
    result.row == @plan[Int(spiral)].packs.map(pack => some(pack.use_by))
  }

  refill = @plan[Int(spiral)]
  to_do = steps[@done..]
  spec clear = Step { spiral, task: :clear }
  spec load = Step { spiral, task: :load }
  prove steps[..@done].has(clear) == (is_needed(refill, :clear) and not to_do.has(clear))
  prove steps[..@done].has(load) == (is_needed(refill, :load) and not to_do.has(load))
  prove if to_do.has(clear) { not steps[..@done].has(load) }
  prove every coil in 0..coils {
    if not is_needed(refill, :clear) {
      held_in(refill.found, coil)
        == (if refill.packs.get(coil) is some(pack) and pack.from is not none {
          some(pack.use_by)
        } else {
          none
        })
    }
  } by {
    if not is_needed(refill, :clear) { stands_as_planned(refill, coil) }
  }

  if to_do.has(Step { spiral, task: :clear }) { return Outcome { row: refill.found } }
  pulled = refill.pulled().size
  if to_do.has(Step { spiral, task: :load }) {
    // The old packs are in their final coils already, with gaps where the new ones were to go.
    row = refill.packs.map(pack => if pack.is_new() { none } else { some(pack.use_by) })
    return Outcome { row, pulled }
  }

  Outcome { row: refill.packs.map(pack => some(pack.use_by)), pulled, loaded: refill.loaded().size }
}
