// The door and its timer. It knows nothing about the steps, and is only ever told what time it is.
import json { Json }
import ./limits { Celsius, Limits }

pub const minutes_a_reading_lasts = 10

// `late` is how far past its allowance the door was.
pub type Happening = opened | shut(late: Int) | reading(Celsius)

// `at` is how long after the visit began, in milliseconds.
pub data LogItem is Json { at: Int, what: Happening }
pub Happening is Json

pub type Phase =
  | open       // Open, with some allowance left.
  | overdue    // Open, though the allowance is spent.
  | waiting    // Shut, until the wait is over.
  | check_due  // Shut, until a reading is within the limit.
  | ready      // Shut, and may be opened.

// Lengths of time are in milliseconds.
pub type Door {
  pub readonly limits: Limits,
  pub readonly clock: Moment,
  pub readonly elapsed: Int = 0,
  pub readonly is_open: Bool = false,
  // The door timer: all the time for which the door has been open on this visit.
  pub readonly total_open: Int = 0,
  pub readonly allowance_used: Int = 0,
  pub readonly wait_left: Int = 0,
  pub readonly needs_check: Bool = false,
  // The latest reading since the door was last open.
  pub readonly reading: Celsius? = none,
  pub readonly log: List<LogItem> = [],
}
  claim 0 <= @allowance_used <= @total_open <= @elapsed and @wait_left >= 0
  claim if @is_open { not @needs_check and @reading is none }
  claim if not @is_open and @allowance_used >= @limits.allowance * 1000 { @needs_check }
  claim if @wait_left > 0 { @needs_check }
  claim if @reading is some(celsius) { @needs_check == (celsius > @limits.warmest) }
  // A visit with an empty log can be replanned, so it must have no time or reading to lose.
  claim if @log.is_empty() { not @is_open and @total_open == 0 and @reading is none }

pub Door is Json

pub fn Door.new(limits: Limits, now: Moment) -> Door { Door { limits, clock: now } }

// It begins part way through a wait of `last`'s length, which has run since that door's clock
// stopped.
pub fn Door.recovering_from(last: Door, limits: Limits, now: Moment) -> Door {
  waited = max((now - last.clock).ms(), 0)
  Door { limits, clock: now, wait_left: max(last.wait() - waited, 0), needs_check: true }
}

pub fn Door.allowance(self) -> Int { @limits.allowance * 1000 }

pub fn Door.wait(self) -> Int { @limits.wait * 1000 }

// This is negative once the door has been open for too long.
pub fn Door.allowance_left(self) -> Int { @allowance() - @allowance_used }

pub fn Door.phase(self) -> Phase {
  if @is_open {
    return if @allowance_left() > 0 { :open } else { :overdue }
  }

  if @wait_left > 0 { return :waiting }
  if @needs_check { :check_due } else { :ready }
}

// This gives her the last sixth of the allowance to finish what's in her hands.
pub fn Door.is_running_low(self) -> Bool {
  @phase() == :open and @allowance_left() <= @allowance() / 6
}

pub fn Door.openings(self) -> Int { @log.count(item => item.what == :opened) }

// While there's a reading, it's the last thing in the log.
pub fn Door.reading_age(self) -> Int? {
  if @reading is none { return none }
  @log.last().map(item => @elapsed - item.at)
}

pub fn Door.has_fresh_reading(self) -> Bool {
  @reading_age() is some(age) and age <= minutes_a_reading_lasts * 60_000
}

// A clock that has been set back takes nothing off the timer, which goes on from there.
pub fn Door.tick(edit self, now: Moment) {
  spec passed = max((now - old @clock).ms(), 0)
  claim @total_open == old @total_open + (if @is_open { passed } else { 0 })
  claim @allowance_used - old @allowance_used == @total_open - old @total_open
  claim @wait_left == max(old @wait_left - passed, 0) and @reading == old @reading

  gap = max((now - @clock).ms(), 0)
  @clock = now
  @elapsed += gap
  @wait_left = max(@wait_left - gap, 0)
  if @is_open {
    @total_open += gap
    @allowance_used += gap
  }
}

pub fn Door.open(edit self) {
  claim @is_open == not old @needs_check
  claim @allowance_used == old @allowance_used

  if @phase() != :ready { return }
  @is_open = true
  @reading = none
  @log.push(LogItem { at: @elapsed, what: :opened })
}

// Shutting the door early stops the timer, but earns no new allowance.
pub fn Door.shut(edit self) {
  claim not @is_open and @allowance_used == old @allowance_used and @reading == old @reading
  claim if old @is_open and @allowance_used >= @limits.allowance * 1000 {
    @wait_left == @limits.wait * 1000
  }

  if not @is_open { return }
  if @allowance_left() <= 0 { (@wait_left, @needs_check) = (@wait(), true) }
  @is_open = false
  @log.push(LogItem { at: @elapsed, what: :shut(max(-@allowance_left(), 0)) })
}

// A cold reading after a wait earns a new allowance, and a warm one starts another wait.
pub fn Door.record(edit self, celsius: Celsius) {
  spec counts = not old @is_open and old @wait_left == 0
  claim if counts { @reading == celsius } else { identical(self, old self) }
  claim if counts and celsius > @limits.warmest { @wait_left == @limits.wait * 1000 }
  spec has_recovered = counts and old @needs_check and celsius <= old @limits.warmest
  claim @allowance_used == (if has_recovered { 0 } else { old @allowance_used })

  if @is_open or @wait_left > 0 { return }
  is_too_warm = celsius > @limits.warmest
  if is_too_warm { @wait_left = @wait() } else if @needs_check { @allowance_used = 0 }
  @needs_check = is_too_warm
  @reading = celsius
  @log.push(LogItem { at: @elapsed, what: :reading(celsius) })
}
