import ./logbook { Logbook }
import ./machine { Shelf }
import ./prep { Prep }
import ./route { MachineId }
import ./visit { Move }

// The sample on day 100, with a return on day 103 and everything confirmed.
pub fn ready_prep() -> Prep {
  var prep = Prep.of_sample(100)
  prep.set_return_day(103)
  prep.confirm_van()
  for shelf in Shelf.all {
    prep.confirm_count(shelf)
    prep.confirm_tray(shelf)
  }

  prep
}

// She does the sample's 19 steps at that machine.
pub fn visit_and_end(edit book: Logbook, id: MachineId, ending: Move) {
  now = Moment.epoch()
  book.choose_machine(id)
  book.next_visit()
  book.prepare(prep => prep = ready_prep())
  book.start_visit(now)
  for move in [Move.open_door]
      + List.filled(19, Move.finish_step)
      + [:shut_door, :record(4.0), ending] {
    book.apply(move, now, 100)
  }
}
