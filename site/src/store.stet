// Keeps the logbook in the browser, and tells it the time.
import locale
import storage
import time
import ./device_clock { DeviceClock }
import ./limits { Limits }
import ./logbook { DueDayRefusal, Logbook }
import ./prep { Prep }
import ./refill { Day }
import ./route { MachineId, NameRefusal }
import ./seen { Seen }
import ./shelves { Spiral }
import ./van { Batch }
import ./visit { Visit, VisitEvent }

var now = DeviceClock.now()
var steady_ms = DeviceClock.steady_ms()
pub live today: Day = (locale.local_date(@now) else time.date(@now)).day_number()

// A tab that saves has dealt with any change to the clock, so the others only have to read it.
live saved =
  storage.slot("logbook", Logbook(@today), area: :unsent, on.outside_change: read_clock())

live is_lost = @saved.is_unreadable and @saved.found is none

pub live book = if @is_lost {
  Logbook.replacing_lost(@today)
} else {
  caught_up(@saved.value, @today)
}

// The saved timer only moves when she does something, so this one is brought up to the present.
pub live current_visit = @book.visit.map(saved_visit => saved_visit.after(:tick, @now))

fn caught_up(take logbook: Logbook, day: Day) -> Logbook {
  logbook.catch_up_and_repair(day)
  logbook
}

// Every save goes through here. Left to itself, the slot would put a first-time logbook in place of
// a lost one.
fn save<R: Owned>(make_change: pure fn(edit Logbook) -> R) -> R {
  if @saved.found is none { @saved.read_again() }  // A frozen tab may have missed a save.
  if @is_lost { @saved.set(@book) }
  @saved.change(make_change)
}

// This is private, so that a screen can only change the logbook through its proved methods.
fn change<R: Owned>(make_change: pure fn(edit Logbook, Moment, Day) -> R) -> R {
  follow_clock()
  (day, moment) = (@today, @now)
  save(logbook => {
    logbook.catch_up_and_repair(day)
    make_change(edit logbook, moment, day)
  })
}

// A press that was meant for an older screen only brings this tab up to date.
fn change_if_still(shown: Seen, make_change: pure fn(edit Logbook, Moment, Day)) {
  change((logbook, moment, day) => if shown.is_still_so(logbook) {
    make_change(edit logbook, moment, day)
  })
}

fn change_here(make_change: pure fn(edit Logbook, Moment, Day)) {
  change_if_still(seen.machine(@book), make_change)
}

pub fn prepare(make_change: pure fn(edit Prep)) {
  change_here((logbook, _, _) => logbook.prepare(prep => make_change(edit prep)))
}

// An edit to batches that another tab has changed since is dropped, as it could bring back packs
// that have been loaded.
pub fn change_van(spiral: Spiral, make_change: pure fn(edit List<Batch>)) {
  change_if_still(seen.batches(@book, spiral), (logbook, _, _) => {
    var van = copy logbook.prep.stock(spiral).van
    make_change(edit van)
    logbook.set_van(spiral, van)
  })
}

// She vouches only for the batches that this tab has shown her.
pub fn confirm_van() {
  shown = seen.whole_van(@book)
  change_if_still(shown, (logbook, _, _) => logbook.prepare(prep => prep.confirm_van()))
}

pub fn unconfirm_van() { change((logbook, _, _) => logbook.unconfirm_van()) }

pub fn apply(event: VisitEvent) {
  change_here((logbook, moment, day) => logbook.apply(event, moment, day))
}

// Her word is for the step that this tab has shown her, which another tab may have gone past.
pub fn apply_to_step(event: VisitEvent) {
  shown = seen.next_step(@book)
  change_if_still(shown, (logbook, moment, day) => logbook.apply(event, moment, day))
}

pub fn start_visit() {
  change_here((logbook, moment, _) => logbook.start_visit(moment))
}

pub fn set_limits(limits: Limits) {
  change((logbook, moment, _) => logbook.set_limits(limits, moment))
}

pub fn replan() { change_here((logbook, _, _) => logbook.replan()) }

pub fn next_visit() { change_here((logbook, _, _) => logbook.next_visit()) }

pub fn reset_sample() { change_here((logbook, _, _) => logbook.reset_sample()) }

pub fn add_machine(name: Text) -> NameRefusal? {
  change((logbook, _, _) => logbook.add_machine(name))
}

pub fn rename_machine(id: MachineId, name: Text) -> NameRefusal? {
  change((logbook, _, _) => logbook.rename_machine(id, name))
}

pub fn move_due_day(id: MachineId, due: Day) -> DueDayRefusal? {
  change((logbook, _, day) => logbook.move_due_day(id, due, day))
}

pub fn choose_machine(id: MachineId) { change((logbook, _, _) => logbook.choose_machine(id)) }

pub fn remove_machine(id: MachineId) { change((logbook, _, _) => logbook.remove_machine(id)) }

fn read_clock() {
  (@now, @steady_ms) = (DeviceClock.now(), DeviceClock.steady_ms())
}

// A browser rounds its two clocks, so they can differ by a little when neither has been set.
const clock_slack = 250ms

// If the device's clock has been set back, the door time up to then is saved, so that it isn't
// lost.
fn follow_clock() {
  (before, steady_before) = (@now, @steady_ms)
  read_clock()
  door_clock = @book.visit?.door.clock else return
  (old_time, new_time) = (before + Duration.from_ms(@steady_ms - steady_before), @now)

  // The door's clock shows up a change that was made while the page was closed.
  was_set_back = new_time < before or new_time < old_time - clock_slack or new_time < door_clock
  if was_set_back and @book.has_running_visit() {
    save(logbook => logbook.set_clock_back(door_clock, old_time, new_time))
  }
}

task keep_time {
  loop {
    follow_clock()
    await sleep(250ms)
  }
}

// Otherwise a clock that's set back while the page is closed would take off time that she has seen.
task save_timer_on_leaving {
  run while @book.has_running_visit()

  loop {
    await Window.wait_for(["visibilitychange", "pagehide"])
    door_clock = @book.visit?.door.clock else continue
    seen = @now
    save(logbook => logbook.keep_time_seen(door_clock, seen))
  }
}
