// What a tab had shown her when she pressed. Another tab may have changed that since, and her press
// wasn't meant for what's there now.
import ./logbook { Logbook }
import ./route { MachineId }
import ./shelves { Spiral }
import ./steps { Plan }
import ./van { Batch }

pub type Seen =
  | machine(MachineId)
  | batches(Spiral, List<Batch>)
  | whole_van(MachineId, List<List<Batch>>)
  | next_step(MachineId, (Plan, Int)?)

pub fn machine(book: Logbook) -> Seen { :machine(book.route.chosen) }

// The van goes to every machine, so an edit to it doesn't depend on which is chosen.
pub fn batches(book: Logbook, spiral: Spiral) -> Seen {
  :batches(spiral, book.prep.stock(spiral).van)
}

pub fn whole_van(book: Logbook) -> Seen {
  :whole_van(book.route.chosen, book.prep.stocks.map(stock => stock.van))
}

pub fn next_step(book: Logbook) -> Seen {
  :next_step(book.route.chosen, book.visit.map(visit => (visit.plan, visit.done)))
}

pub fn Seen.is_still_so(self, book: Logbook) -> Bool {
  self == match self {
    :machine(_) => machine(book)
    :batches(spiral, _) => batches(book, spiral)
    :whole_van(_, _) => whole_van(book)
    :next_step(_, _) => next_step(book)
  }
}
