// Turns the plans for the spirals into the steps that are taken with the door open.
import ./machine { Spiral, spiral_count }
import ./refill { Refill }

// One refill for each spiral, in the machine's order.
pub type Plan = List<Refill> where it.size == spiral_count

// Clearing deals with the old packs: it pulls some, and moves the rest to their final coils.
// Loading then only has to fill the gaps.
pub type Task = clear | load

pub data Step { spiral: Spiral, task: Task }

const seconds_per_step = 2
const seconds_per_pack = 2

// How many packs the task has her pick up.
pub fn packs_handled(refill: Refill, task: Task) -> Int {
  match task {
    :clear => refill.pulled().size + packs_moved(refill)
    :load => refill.loaded().size
  }
}

pub fn packs_moved(refill: Refill) -> Int {
  var moved = 0
  for coil, pack in refill.packs {
    if pack.from is some(from) and from != coil { moved += 1 }
  }

  moved
}

// The steps go from the top shelf down, and a task with nothing to do is left out.
pub fn steps_for(plan: Plan) -> List<Step> {
  var steps = List<Step>()
  for spiral in Spiral.all {
    for task in Task.all {
      if packs_handled(plan[Int(spiral)], task) > 0 { steps.push(Step { spiral, task }) }
    }
  }

  steps
}

// A rough guess at how long the door will be open.
pub fn estimated_seconds(plan: Plan) -> Int {
  steps = steps_for(plan)
  packs = steps.sum(step => packs_handled(plan[Int(step.spiral)], step.task))
  steps.size * seconds_per_step + packs * seconds_per_pack
}
