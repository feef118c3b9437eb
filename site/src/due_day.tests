// The logbook's rules for moving a due day.
import ./fixtures { ready_prep, visit_and_end }
import ./logbook { Logbook }
import ./machine { Spiral }
import ./route { Refusal }

const now = Moment.epoch()

// Machine 0 is chosen. It's due on day 103, which is also its earliest use-by date. Machine 1 owes
// a check, and machine 2 has never been visited.
fn served() -> Logbook {
  var book = Logbook(100)
  for name in ["Works", "Library"] { expect book.add_machine(name) is none }
  visit_and_end(edit book, 1, :abandon("Too warm"))
  visit_and_end(edit book, 0, :sign_off("Ada"))
  book.next_visit()
  book
}

fn plan(edit book: Logbook) {
  book.prepare(prep => prep = ready_prep())
  book.start_visit(now)
}

test "moving a day and moving it back leaves all as it was, with a plan at another machine" {
  var book = served()
  book.choose_machine(each(1, 2))
  plan(edit book)
  before = book
  expect book.move_due_day(0, 100, 100) is none and book.route.due_day(0) == 100
  expect book.move_due_day(0, 103, 100) is none and book == before
}

test "a day that's refused has its reason, and changes nothing" {
  var book = served()
  book.choose_machine(each(0, 2))
  before = book
  (id, day, refusal) = each(
    (0, 99, Refusal.past_day),
    (0, 104, :food_expires(103)),
    (1, 101, :no_due_day),
    (2, 101, :no_due_day),
    (3, 101, :no_due_day),
  )
  expect book.move_due_day(id, day, 100) == refusal and book == before
}

test "no day can be moved once a visit has begun" {
  var book = served()
  book.choose_machine(each(0, 2))
  plan(edit book)
  book.apply(:open_door, now, 100)
  before = book
  expect book.move_due_day(0, 101, 100) == :visit_under_way and book == before
}

test "a visit can be put off until the earliest pack that she hasn't counted as sold" {
  var book = served()
  book.prepare(prep => {
    for spiral in Spiral.all { prep.set_left(spiral, 0) }
    prep.correct(:d3, [104, 109, none, 106, 108])
    prep.set_left(:d3, 3)
  })

  book.choose_machine(each(0, 1))
  expect book.move_due_day(0, 107, 100) == :food_expires(106)
  expect book.move_due_day(0, 106, 100) is none
}

test "an empty machine can be put off to any day" {
  var book = served()
  for spiral in Spiral.all { book.prepare(prep => prep.set_left(spiral, 0)) }
  expect book.move_due_day(0, 2_932_896, 100) is none
}

test "a machine whose food has expired can be brought forward, but not put off even to today" {
  var book = served()
  book.reset_sample()
  for day in [103, 102] { expect book.move_due_day(0, day, 100) is none }
  expect book.move_due_day(0, 103, 103) == :food_expired
}

test "a machine is marked for food that's dated before its due day or today, and not on that day" {
  var book = served()
  book.prepare(prep => {
    for spiral in Spiral.all { prep.set_left(spiral, 0) }
  })

  expect book.expiring_food(0, 999) is none and book.move_due_day(0, 105, 100) is none
  (use_by, today, mark) = each((105, 105, none), (104, 100, some(104)), (106, 107, some(106)))
  book.prepare(prep => prep.correct(:d3, [109, none, use_by, 108]))
  book.choose_machine(each(0, 1))
  expect book.expiring_food(0, today) == mark
  expect [1, 2, 3].all(id => book.expiring_food(id, 999) is none)
}
