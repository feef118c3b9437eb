import ./logbook { Logbook }
import ./prep { Prep }
import ./route { MachineId }
import ./shelves { Shelf }
import ./visit { VisitEvent }

// The sample on day 100, with a return on day 103 and everything confirmed.
pub fn ready_prep() -> Prep {
  var prep = Prep.of_sample(100)
  prep.set_return_day(103)
  prep.confirm_van()
  for shelf in Shelf.all {
    prep.confirm_count(shelf)
    prep.confirm_tray(shelf)
  }

  prep
}

// She does the sample's 19 steps at that machine.
pub fn visit_and_end(edit book: Logbook, id: MachineId, ending: VisitEvent) {
  now = Moment.epoch()
  book.choose_machine(id)
  book.next_visit()
  book.prepare(prep => prep = ready_prep())
  book.start_visit(now)
  for event in [VisitEvent.open_door]
      + List.filled(19, VisitEvent.finish_step)
      + [:shut_door, :record(4.0), ending] {
    book.apply(event, now, 100)
  }
}

// Machine 0 is chosen. It's due on day 103, which is also its earliest use-by date. Machine 1 owes
// a check, and machine 2 has never been visited.
pub fn served() -> Logbook {
  var book = Logbook(100)
  for name in ["Works", "Library"] { expect book.add_machine(name) is none }
  visit_and_end(edit book, 1, :abandon("Too warm"))
  visit_and_end(edit book, 0, :sign_off("Ada"))
  book.next_visit()
  book
}
