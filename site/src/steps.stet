// Turns the plans for the spirals into the steps that are taken with the door open.
import ./refill { Refill }
import ./shelves { Spiral, spiral_count }

// One refill for each spiral, in the machine's order.
pub type Plan = List<Refill> where it.size == spiral_count

// Clearing deals with the old packs: it pulls some, and moves the rest to their final coils.
// Loading then only has to fill the gaps.
pub type Task = clear | load

pub data Step { spiral: Spiral, task: Task }

const seconds_per_step = 2
const seconds_per_pack = 2

pub spec fn is_needed(refill: Refill, task: Task) -> Bool {
  opaque

  if task == :load {
    return any pack in refill.packs { pack.from is none }
  }

  (any held in refill.found { held is some(day) and day < refill.return_day })
    or any coil, pack in refill.packs { pack.from is some(from) and from != coil }
}

pub spec fn rank(step: Step) -> Int { 2 * Int(step.spiral) + Int(step.task == :load) }

// How many packs the task has her pick up.
pub fn packs_handled(refill: Refill, task: Task) -> Int {
  claim (result > 0) == is_needed(refill, task)

  match task {
    :clear => refill.pulled().size + packs_moved(refill)
    :load => refill.loaded().size
  }
}

pub fn packs_moved(refill: Refill) -> Int {
  claim result >= 0
  claim (result > 0) == any coil, pack in refill.packs { pack.from is some(from) and from != coil }

  var moved = 0
  for coil, pack in refill.packs {
    if pack.from is some(from) and from != coil { moved += 1 }
  }

  moved
}

// The steps go from the top shelf down, and a task with nothing to do is left out.
pub fn steps_for(plan: Plan) -> List<Step> {
  claim every step: Step {
    result.has(step) == is_needed(plan[Int(step.spiral)], step.task)
  }

  claim every later in 0..result.size {
    every earlier in 0..later { rank(result[earlier]) < rank(result[later]) }
  }

  var steps = List<Step>()
  for place, spiral in Spiral.all {
    for turn, task in Task.all {
      invariant are_listed_below(2 * place + turn, steps, plan)

      if packs_handled(plan[Int(spiral)], task) > 0 { steps.push(Step { spiral, task }) }
    }
  }

  steps
}

spec fn are_listed_below(limit: Int, steps: [Step], plan: Plan) -> Bool {
  (every step: Step {
    steps.has(step) == (rank(step) < limit and is_needed(plan[Int(step.spiral)], step.task))
  })
    and (every step in steps { rank(step) < limit })
    and every later in 0..steps.size {
      every earlier in 0..later { rank(steps[earlier]) < rank(steps[later]) }
    }
}

// A rough guess at how long the door will be open.
pub fn estimated_seconds(plan: Plan) -> Int {
  steps = steps_for(plan)
  packs = steps.sum(step => packs_handled(plan[Int(step.spiral)], step.task))
  steps.size * seconds_per_step + packs * seconds_per_pack
}
