import ../fixtures { ready_prep, served }

const now = Moment.epoch()

fn plan(edit book: Logbook) {
  book.prepare(prep => prep = ready_prep())
  book.start_visit(now)
}

test "moving a day and moving it back leaves all as it was, with a plan at another machine" {
  var book = served()
  book.choose_machine(each(1, 2))
  plan(edit book)
  before = book
  expect book.move_due_day(0, 100, 100) is none and book.route.due_day(0) == 100
  expect book.move_due_day(0, 103, 100) is none and book == before
}

test "a day that's refused has its reason, and changes nothing" {
  var book = served()
  book.choose_machine(each(0, 2))
  before = book
  (id, day, refusal) = each(
    (0, 99, DueDayRefusal.past_day),
    (0, 104, :food_expires(103)),
    (1, 101, :no_due_day),
    (2, 101, :no_due_day),
    (3, 101, :no_due_day),
  )
  expect book.move_due_day(id, day, 100) == refusal and book == before
}

test "no day can be moved once a visit has begun" {
  var book = served()
  book.choose_machine(each(0, 2))
  plan(edit book)
  book.apply(:open_door, now, 100)
  before = book
  expect book.move_due_day(0, 101, 100) == :visit_under_way and book == before
}

test "a visit can be put off until the earliest pack that she hasn't counted as sold" {
  var book = served()
  book.prepare(prep => {
    for spiral in Spiral.all { prep.set_left(spiral, 0) }
    prep.correct(:d3, [104, 109, none, 106, 108])
    prep.set_left(:d3, 3)
  })

  book.choose_machine(each(0, 1))
  expect book.move_due_day(0, 107, 100) == :food_expires(106)
  expect book.move_due_day(0, 106, 100) is none
}

test "an empty machine can be put off to any day" {
  var book = served()
  for spiral in Spiral.all { book.prepare(prep => prep.set_left(spiral, 0)) }
  expect book.move_due_day(0, 2_932_896, 100) is none
}

test "a machine whose food has expired can be brought forward, but not put off even to today" {
  var book = served()
  book.reset_sample()
  for day in [103, 102] { expect book.move_due_day(0, day, 100) is none }
  expect book.move_due_day(0, 103, 103) == :food_expired
}
