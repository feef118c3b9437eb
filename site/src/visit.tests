import json
import ./limits { Limits }
import ./shelves { spiral_count }

fn at(seconds: Int) -> Moment { Moment.from_seconds(seconds) }

// It has three steps: clear A1, load A1 and load A2.
fn short_visit() -> Visit {
  var plan = List.filled(spiral_count, Refill([], [], 10))
  plan[0] = Refill([9, 10], [11], 10)
  plan[1] = Refill([], [12], 10)
  Visit(8, 10, plan, Door(Limits { allowance: 30, wait: 20, warmest: 5.0 }, at(0)))
}

fn after(events: [VisitEvent]) -> Visit {
  var visit = short_visit()
  for second, event in events { visit.apply(event, at(second)) }
  visit
}

const all_steps: List<VisitEvent> = [
  :open_door, :finish_step, :finish_step, :finish_step, :shut_door,
]

test "going back and forward again neither resets the timer nor undoes a step" {
  visit = after([:open_door, :finish_step, :back, :back, :forward, :forward])
  expect (visit.done, visit.showing, visit.door.total_open) == (1, 1, 5000)
}

test "reading ahead does no steps, and opening the door returns to the first that's to do" {
  expect after([:forward, :forward, :forward, :finish_step]).showing == 2
  visit = after([:forward, :forward, :finish_step, :open_door])
  expect (visit.done, visit.showing) == (0, 0)
}

test "signing off takes every step and then a cold reading" {
  sign = VisitEvent.sign_off("Ada")
  expect after(all_steps + [:record(5.0), sign]).ending == :signed("Ada")
  expect after(all_steps + [sign]).ending is none
  expect after(all_steps + [:record(5.1), sign]).ending is none
  expect after(all_steps + [:record(4.0), :record(9.0), sign]).ending is none
  expect after(all_steps + [:record(4.0), :open_door, :shut_door, sign]).ending is none
  expect after([:open_door, :finish_step, :shut_door, :record(4.0), sign]).ending is none
}

test "a visit that's abandoned records only what was done" {
  expect after([:open_door, :abandon("Jammed")]).ending is none
  expect short_visit().outcomes()[0] == Outcome { row: [9, 10] }
  visit = after([:open_door, :finish_step, :shut_door, :abandon("Jammed")])
  expect visit.ending == :abandoned("Jammed")
  expect visit.outcomes()[0] == Outcome { row: [10, none], pulled: 1 }
  expect after(all_steps).outcomes()[0]
    == Outcome { row: [10, 11], pulled: 1, loaded: [Pack { use_by: 11 }] }
}

type Pause = Int where 0 <= it <= 25

test "the timer agrees with a stopwatch, and the visit can be saved, whatever she does" (
  events: List<(Pause, VisitEvent)>,
) {
  var visit = short_visit(), now = 0, stopwatch = 0
  for (pause, event) in events {
    now += pause
    if visit.door.is_open { stopwatch += pause }
    visit.apply(event, at(now))
    expect visit.door.total_open == stopwatch * 1000
  }

  expect json.try_decode<Visit>(json.encode(visit)) == visit
}

test "a second tab's press on Open the door doesn't count as reopening it" {
  expect after([:open_door, :finish_step, :open_door]).first_step_of_opening() == 0
  expect after([:open_door, :finish_step, :shut_door, :open_door]).first_step_of_opening() == 1
}
