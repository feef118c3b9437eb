import json
import ./fixtures { ready_prep, visit_and_end }

const now = Moment.epoch()

fn started() -> Logbook {
  var book = Logbook { route: Route.of_sample(), prep: ready_prep() }
  book.start_visit(now)
  book
}

test "a visit can't start until everything is confirmed" {
  var book = Logbook(100)
  book.prepare(prep => prep.set_return_day(103))
  book.start_visit(now)
  expect book.visit is none and started().visit is not none
}

test "the plan, the limits and the route can change until the visit begins, and not after" {
  var book = started()
  book.set_limits(Limits { warmest: 3.0 }, now)
  expect book.visit?.door.limits == Limits { warmest: 3.0 }
  expect book.add_machine("Library") is none and book.visit is not none

  book.apply(each(VisitEvent.open_door, :record(4.0)), now, 100)
  before = book
  expect book.add_machine("Works") == :visit_under_way
  expect book.rename_machine(1, "Works") == :visit_under_way
  book.choose_machine(1)
  book.set_van(:a1, [])
  book.unconfirm_van()
  book.prepare(prep => prep.set_level(:a1, 0))
  for id in [0, 1] { book.remove_machine(id) }
  book.set_limits(Limits { warmest: 9.0 }, now)
  book.replan()
  book.reset_sample()
  book.next_visit()
  book.catch_up_and_repair(101)
  book.prepare(prep => prep.set_left(:a1, 0))
  expect book == before
}

test "yesterday's plan is dropped if the door was never opened" {
  var book = started()
  book.catch_up_and_repair(101)
  expect book.visit is none and not book.prep.is_ready()
}

test "the next visit starts from what this one left, and signing twice makes one record" {
  var book = started()
  book.apply(:open_door, now, 100)
  for _ in 0..24 { book.apply(:finish_step, now, 100) }
  for event in [VisitEvent.shut_door, :record(4.0), :sign_off("Ada"), :sign_off("Bo")] {
    book.apply(event, now, 100)
  }

  book.next_visit()
  expect book.visit is none and book.history.size == 1
  expect book.prep.stock(:a2).entries().found() == [103, 103, 104, 104, 105, 105]
}

test "only the latest 200 visits are kept" {
  var book = Logbook(100)
  for number in 1..=201 {
    book.prepare(prep => prep = ready_prep())
    after_the_wait = now + 1m * number
    book.start_visit(after_the_wait)
    book.apply(:abandon("Visit {number}"), after_the_wait, 100)
    book.next_visit()
  }

  expect book.history.size == 200
  expect book.history[0].visit.ending == :abandoned("Visit 201")
  expect book.history[199].visit.ending == :abandoned("Visit 2")
}

// The first release saved this after step 3, when a row couldn't have an empty coil.
const first_release: Str = embed "golden/first_release.json"

test "a visit that the first release left under way is read as it was" {
  var book = started()
  book.apply(:open_door, now, 100)
  for second in 1..=3 { book.apply(:finish_step, Moment.from_seconds(second), 100) }
  expect json.decode_saved<Logbook>(first_release) == book
}

// The screens don't offer this, but a frozen tab may still show the last visit's End the visit.
test "ending the next visit before it has begun doesn't swap a long wait for a short one" {
  var book = started()
  for event in [VisitEvent.open_door, :shut_door, :abandon("Too warm")] {
    book.apply(event, now, 100)
  }

  book.set_limits(Limits { wait: 10 }, now)
  for _ in 0..2 {
    book.next_visit()
    book.prepare(prep => prep = ready_prep())
    book.start_visit(now)
    expect book.visit?.door.wait_left == 60_000
    book.apply(:abandon("Too warm"), now, 100)
  }
}

test "a machine keeps its entries while she's at another, but not its confirmations or its plan" {
  var book = started()
  entries = book.prep.entries()
  expect book.add_machine("Library") is none
  book.choose_machine(1)
  expect book.visit is none and book.prep.entries() == Entries.of_empty_machine()
  today = each(100, 102, 103)
  book.catch_up_and_repair(today)
  book.choose_machine(0)
  expect book.prep.entries().spirals == entries.spirals and book.prep.counted.is_empty()
  expect book.prep.return_day == (if today < 103 { entries.return_day } else { none })
}

test "the only machine stays, and when the chosen one goes, the first listed is chosen" {
  var book = started()
  book.remove_machine(0)
  expect book == started()
  for name in ["Works", "gym", "Depot"] { expect book.add_machine(name) is none }
  book.remove_machine(3)
  expect book.visit is not none
  book.remove_machine(0)
  expect book.route.here().name == "gym" and book.route.machines.size == 2 and book.visit is none
}

test "a machine's load, due day and check outlive its records" {
  var book = Logbook(100)
  for name in ["Works", "Library"] { expect book.add_machine(name) is none }
  visit_and_end(edit book, 0, :abandon("Too warm"))
  entries = book.prep.entries()
  visit_and_end(edit book, 1, :sign_off("Ada"))
  for _ in 0..200 { visit_and_end(edit book, 2, :sign_off("Ada")) }
  book = json.decode_saved<Logbook>(json.encode(book))
  expect book.records_of(2).size == 200 and book.records_of(0).is_empty()
  expect book.route.machines[1].standing == :due(103)

  book.choose_machine(0)
  expect book.prep.entries() == entries
  book.prepare(prep => prep = ready_prep())
  book.start_visit(now + 1h)
  book.apply(:open_door, now + 1h, 100)
  expect book.visit?.door.phase() == :check_due
}
