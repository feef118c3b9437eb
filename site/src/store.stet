// Keeps the logbook in the browser, and passes on what she presses.
import storage
import ./clock
import ./limits { Limits }
import ./logbook { DueDayRefusal, Logbook }
import ./prep { Prep }
import ./refill { Day }
import ./route { MachineId, NameRefusal }
import ./seen { Seen }
import ./shelves { Spiral }
import ./van { Batch }
import ./visit { Visit, VisitEvent }

part store/timer

// A tab that saves has dealt with any change to the clock, so the others only have to read it.
live saved =
  storage.slot("logbook", Logbook(clock.today), area: :unsent, on.outside_change: _ = clock.read())

live is_lost = @saved.is_unreadable and @saved.found is none

pub live book = if @is_lost {
  Logbook.replacing_lost(clock.today)
} else {
  caught_up(@saved.value, clock.today)
}

// The saved timer only moves when she does something, so this one is brought up to the present.
pub live current_visit = @book.visit.map(saved_visit => saved_visit.after(:tick, clock.now))

fn caught_up(take logbook: Logbook, day: Day) -> Logbook {
  logbook.catch_up_and_repair(day)
  logbook
}

// Every save goes through here. Left to itself, the slot would put a first-time logbook in place of
// a lost one.
fn save<R: Owned>(make_change: pure fn(edit Logbook) -> R) -> R {
  if @saved.found is none { @saved.read_again() }  // A frozen tab may have missed a save.
  if @is_lost { @saved.set(@book) }
  @saved.change(make_change)
}

// This is private, so that a screen can only change the logbook through its proved methods.
fn change<R: Owned>(make_change: pure fn(edit Logbook, Moment, Day) -> R) -> R {
  follow_clock()
  (day, moment) = (clock.today, clock.now)
  save(logbook => {
    logbook.catch_up_and_repair(day)
    make_change(edit logbook, moment, day)
  })
}

// A press that was meant for an older screen only brings this tab up to date.
fn change_if_still(shown: Seen, make_change: pure fn(edit Logbook, Moment, Day)) {
  change((logbook, moment, day) => if shown.is_still_so(logbook) {
    make_change(edit logbook, moment, day)
  })
}

fn change_here(make_change: pure fn(edit Logbook, Moment, Day)) {
  change_if_still(seen.machine(@book), make_change)
}

pub fn prepare(make_change: pure fn(edit Prep)) {
  change_here((logbook, _, _) => logbook.prepare(prep => make_change(edit prep)))
}

// An edit to batches that another tab has changed since is dropped, as it could bring back packs
// that have been loaded.
pub fn change_van(spiral: Spiral, make_change: pure fn(edit List<Batch>)) {
  change_if_still(seen.batches(@book, spiral), (logbook, _, _) => {
    var van = copy logbook.prep.stock(spiral).van
    make_change(edit van)
    logbook.set_van(spiral, van)
  })
}

// She vouches only for the batches that this tab has shown her.
pub fn confirm_van() {
  shown = seen.whole_van(@book)
  change_if_still(shown, (logbook, _, _) => logbook.prepare(prep => prep.confirm_van()))
}

pub fn unconfirm_van() { change((logbook, _, _) => logbook.unconfirm_van()) }

pub fn apply(event: VisitEvent) {
  change_here((logbook, moment, day) => logbook.apply(event, moment, day))
}

// Her word is for the step that this tab has shown her, which another tab may have gone past.
pub fn apply_to_step(event: VisitEvent) {
  shown = seen.next_step(@book)
  change_if_still(shown, (logbook, moment, day) => logbook.apply(event, moment, day))
}

pub fn start_visit() {
  change_here((logbook, moment, _) => logbook.start_visit(moment))
}

pub fn set_limits(limits: Limits) {
  change((logbook, moment, _) => logbook.set_limits(limits, moment))
}

pub fn replan() { change_here((logbook, _, _) => logbook.replan()) }

pub fn next_visit() { change_here((logbook, _, _) => logbook.next_visit()) }

pub fn reset_sample() { change_here((logbook, _, _) => logbook.reset_sample()) }

pub fn add_machine(name: Text) -> NameRefusal? {
  change((logbook, _, _) => logbook.add_machine(name))
}

pub fn rename_machine(id: MachineId, name: Text) -> NameRefusal? {
  change((logbook, _, _) => logbook.rename_machine(id, name))
}

pub fn move_due_day(id: MachineId, due: Day) -> DueDayRefusal? {
  change((logbook, _, day) => logbook.move_due_day(id, due, day))
}

pub fn choose_machine(id: MachineId) { change((logbook, _, _) => logbook.choose_machine(id)) }

pub fn remove_machine(id: MachineId) { change((logbook, _, _) => logbook.remove_machine(id)) }
