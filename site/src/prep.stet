// All that she settles while the door is still shut. Changing something takes back each
// confirmation that depended on it.
import json { Json }
import ./machine { Shelf, Spiral, spiral_count }
import ./refill { Day, Level, Refill, Row, coils, count_new, lasts, pack_count }
import ./sample
import ./steps { Plan }
import ./van { Batch, left_after_loading, packs_dated }
import ./visit { Outcome }

// What's known about one spiral, and the van's stock of its food.
pub data Stock is Json { last_load: Row, left: Int, van: List<Batch>, level: Level = coils }
  where 0 <= left <= pack_count(last_load)

// A spiral sells from the front, so what's left is the back of its last load.
pub fn Stock.found(self) -> Row {
  spec gone = @last_load.size - result.size
  claim result.count(held => held is not none) == @left
  claim gone >= 0 and result == @last_load[gone..]
  claim gone == 0 or @last_load[gone - 1] is not none

  @last_load[@turns()..]
}

// Each turn brings everything forward by a coil, gaps and all, until the last pack sold has
// dropped.
pub fn Stock.turns(self) -> Int {
  var turns = 0
  while pack_count(@last_load[turns..]) > @left { turns += 1 }
  turns
}

pub fn Stock.sold(self) -> Int { pack_count(@last_load) - @left }

pub fn Stock.van_expiring_before(self, day: Day) -> Int {
  @van.filter(batch => not lasts(batch.use_by, day)).sum(batch => Int(batch.count))
}

pub spec fn Stock.in_van(self, day: Day) -> Int { packs_dated(@van, day) }

pub spec fn Stock.good_in_van(self, return_day: Day) -> Int {
  @van.sum(batch => if batch.use_by >= return_day { Int(batch.count) } else { 0 })
}

// The refill starts from what she counted. It loads no more of a date than the van's batches have,
// takes the earliest that last, and stops at the level, or short of it when those have run out.
pub spec fn is_planned_from(refill: Refill, stock: Stock, return_day: Day) -> Bool {
  good_found = refill.found.count(held => held is some(day) and day >= return_day)
  refill.found == stock.found()
    and refill.return_day == return_day
    and refill.level == stock.level
    and refill.packs.size
      == max(good_found, min(stock.level, good_found + stock.good_in_van(return_day)))
    and (every day: Day { count_new(refill.packs, day) <= stock.in_van(day) })
    and every pack in refill.packs {
      every day: Day {
        if pack.from is none and return_day <= day < pack.use_by {
          count_new(refill.packs, day) == stock.in_van(day)
        }
      }
    }
}

fn Stock.plan_for(self, return_day: Day) -> Refill {
  claim is_planned_from(result, self, return_day)

  packs = @van.flat_map(batch => List.filled(batch.count, batch.use_by))
  prove every day: Day { packs.count(other => other == day) == @in_van(day) }
  prove packs.count(day => day >= return_day) == @good_in_van(return_day)
  Refill(@found(), packs, return_day, level: @level)
}

// What a machine keeps while she's at another: its part of a Prep, without the confirmations.
pub data Entries is Json { spirals: List<SpiralEntries>, return_day: Day? = none }
  where spirals.size == spiral_count

pub data SpiralEntries is Json { last_load: Row, left: Int, level: Level }
  where 0 <= left <= pack_count(last_load)

pub fn Entries.of_empty_machine() -> Entries {
  Entries {
    spirals: List.filled(spiral_count, SpiralEntries { last_load: [], left: 0, level: coils }),
  }
}

pub fn SpiralEntries.found(self) -> Row {
  Stock { last_load: @last_load, left: @left, van: [] }.found()
}

// By her counts, the machine holds a pack of that date.
pub spec fn Entries.holds(self, use_by: Day) -> Bool {
  any spiral in @spirals { spiral.found().has(use_by) }
}

pub fn Entries.earliest_use_by(self) -> Day? {
  claim if result is some(earliest) { @holds(earliest) }
  claim every use_by: Day {
    if @holds(use_by) { result is some(earliest) and earliest <= use_by }
  }

  @spirals.flat_map(spiral => spiral.found()).filter_map(held => held).min()
}

pub type Prep {
  pub readonly day: Day,
  pub readonly stocks: List<Stock>,
  pub readonly counted: List<Shelf> = [],
  pub readonly return_day: Day? = none,
  pub readonly is_van_checked: Bool = false,
  pub readonly laid_out: List<Shelf> = [],
  // She has neither confirmed nor edited the van.
  pub readonly is_van_sample: Bool,
}
  claim not (@is_van_sample and @is_van_checked)
  claim @stocks.size == spiral_count
  claim if @return_day is some(return_day) { return_day > @day }
  // A confirmation never outlasts a change to what it confirmed.
  claim every pub method {
    every spiral: Spiral { is_as_confirmed(old self, self, spiral) }
  }
  // Nothing is confirmed for her.
  claim every pub method except [confirm_count] {
    every shelf in @counted { (old @counted).has(shelf) }
  }
  claim every pub method except [confirm_van] { old @is_van_checked or not @is_van_checked }
  claim every pub method except [confirm_tray] {
    every shelf in @laid_out { (old @laid_out).has(shelf) }
  }
  // A van that she has confirmed or edited stands for real labels, so only she changes it.
  claim every pub method except [set_van] {
    (every place, stock in @stocks { stock.van == (old @stocks)[place].van }) or old @is_van_sample
  }
  claim every pub method { old @is_van_sample or not @is_van_sample }
  // Only she changes what's known to be in the machine.
  claim every pub method except [set_left, correct] {
    every place, stock in @stocks {
      stock.last_load == (old @stocks)[place].last_load and stock.left == (old @stocks)[place].left
    }
  }
  claim every pub method except [set_level] {
    every place, stock in @stocks { stock.level == (old @stocks)[place].level }
  }

pub spec fn is_as_confirmed(before: Prep, after: Prep, spiral: Spiral) -> Bool {
  (was, now) = (before.stocks[Int(spiral)], after.stocks[Int(spiral)])
  same_count = after.day == before.day and now.last_load == was.last_load and now.left == was.left
  same_van = after.day == before.day and now.van == was.van
  same_plan =
    same_count and same_van and after.return_day == before.return_day and now.level == was.level
  (same_count or not after.counted.has(spiral.shelf))
    and (same_van or not after.is_van_checked)
    and (same_plan or not after.laid_out.has(spiral.shelf))
}

pub Prep is Json {
  version = 2

  fn upgrade(take old: PrepV1) -> Prep {
    is_van_sample = not old.is_van_checked
      and Spiral.all.all(spiral => sample.is_delivery(old.stocks[Int(spiral)].van, spiral, old.day))
    Prep {
      day: old.day,
      stocks: old.stocks,
      counted: old.counted,
      return_day: old.return_day,
      is_van_checked: old.is_van_checked,
      laid_out: old.laid_out,
      is_van_sample,
    }
  }
}

// This was saved when a sample van was only known by its batches.
type PrepV1 {
  day: Day,
  stocks: List<Stock>,
  counted: List<Shelf> = [],
  return_day: Day? = none,
  is_van_checked: Bool = false,
  laid_out: List<Shelf> = [],
}
  claim @stocks.size == spiral_count
  claim if @return_day is some(return_day) { return_day > @day }

pub PrepV1 is Json

pub fn Prep.of_sample(today: Day) -> Prep {
  claim result.day == today and result.counted.is_empty() and not result.is_van_checked

  stocks = Spiral.all.map(spiral => Stock {
    last_load: sample.last_load(spiral, today),
    left: sample.left(spiral),
    van: sample.delivery(spiral, today),
  })

  Prep { day: today, stocks, is_van_sample: true }
}

// The sample again, but with her fill levels.
pub fn Prep.reset(self) -> Prep {
  claim every place, stock in result.stocks { stock.level == @stocks[place].level }

  fresh = Prep.of_sample(@day)
  stocks = Spiral.all.map(spiral => Stock { ..fresh.stock(spiral), level: @stock(spiral).level })
  Prep { day: @day, stocks, is_van_sample: true }
}

// What she starts from once a visit has ended. There's an outcome for each spiral.
pub fn Prep.after_visit(self, outcomes: [Outcome]) -> Prep {
  proved require outcomes.size == spiral_count
  claim every place, stock in result.stocks {
    (was, outcome) = (@stocks[place], outcomes[place])
    stock.last_load == outcome.row and stock.level == was.level and every day: Day {
      stock.in_van(day)
        == max(was.in_van(day) - outcome.loaded.count(pack => pack.use_by == day), 0)
    }
  }

  claim result.day == @day and result.counted.is_empty() and not result.is_van_checked

  stocks = List.filled_by(spiral_count, place => {
    (was, outcome) = (@stocks[place], outcomes[place])
    van = left_after_loading(was.van, outcome.loaded)
    Stock { ..was, last_load: outcome.row, left: pack_count(outcome.row), van }
  })

  Prep { day: @day, stocks, is_van_sample: false }
}

pub fn Prep.entries(self) -> Entries {
  claim result.return_day == @return_day
  claim every place, stock in @stocks {
    kept = result.spirals[place]
    kept.last_load == stock.last_load and kept.left == stock.left and kept.level == stock.level
  }

  spirals = @stocks.map(stock => SpiralEntries {
    last_load: stock.last_load,
    left: stock.left,
    level: stock.level,
  })

  Entries { spirals, return_day: @return_day }
}

// The same van at another machine, with nothing confirmed. A return day that has come is dropped.
pub fn Prep.with_entries(self, entries: Entries) -> Prep {
  claim result.entries().spirals == entries.spirals
  claim if entries.return_day is some(day) and day > @day {
    result.return_day == day
  } else {
    result.return_day is none
  }

  claim every place, stock in result.stocks { stock.van == @stocks[place].van }
  claim result.day == @day and result.is_van_sample == @is_van_sample
  claim result.counted.is_empty() and not result.is_van_checked and result.laid_out.is_empty()

  stocks = List.filled_by(spiral_count, place => {
    kept = entries.spirals[place]
    Stock { last_load: kept.last_load, left: kept.left, level: kept.level, van: @stocks[place].van }
  })

  return_day = if entries.return_day is some(day) and day > @day {
    entries.return_day
  } else {
    none
  }

  Prep { day: @day, stocks, return_day, is_van_sample: @is_van_sample }
}

pub fn Prep.stock(self, spiral: Spiral) -> read Stock { @stocks[Int(spiral)] }

pub fn Prep.set_left(edit self, spiral: Spiral, left: Int) {
  spec was = old @stocks[Int(spiral)]
  claim if 0 <= left <= was.last_load.count(held => held is not none) {
    @stocks == (old @stocks).with_item_at(Int(spiral), Stock { ..was, left })
  } else {
    identical(self, old self)
  }

  if not (0 <= left <= pack_count(@stock(spiral).last_load)) { return }
  @stocks[Int(spiral)].left = left
  @recount(spiral.shelf)
}

// This is for a spiral that doesn't hold what its record says.
pub fn Prep.correct(edit self, spiral: Spiral, found: Row) {
  claim @stocks[Int(spiral)].found() == found
  claim every place, stock in @stocks { place == Int(spiral) or stock == (old @stocks)[place] }

  @stocks[Int(spiral)] = Stock { ..@stock(spiral), last_load: found, left: pack_count(found) }
  @recount(spiral.shelf)
}

pub fn Prep.set_level(edit self, spiral: Spiral, level: Level) {
  spec was = old @stocks[Int(spiral)]
  claim @stocks == (old @stocks).with_item_at(Int(spiral), Stock { ..was, level })
  claim @counted == old @counted and @is_van_checked == old @is_van_checked

  if level == @stock(spiral).level { return }
  @stocks[Int(spiral)].level = level
  @laid_out.retain(shelf => shelf != spiral.shelf)
}

fn Prep.recount(edit self, shelf: Shelf) {
  @counted.retain(other => other != shelf)
  @laid_out.retain(other => other != shelf)
}

pub fn Prep.confirm_count(edit self, shelf: Shelf) {
  claim every other: Shelf {
    @counted.has(other) == (other == shelf or (old @counted).has(other))
  }

  if not @counted.has(shelf) { @counted.push(shelf) }
}

// A day that isn't after today leaves her with no return day.
pub fn Prep.set_return_day(edit self, wanted: Day?) {
  claim if wanted is some(day) and day > @day { @return_day == day } else { @return_day is none }
  claim identical(@stocks, old @stocks)

  return_day = if wanted is some(day) and day > @day { wanted } else { none }
  if return_day != @return_day { @laid_out.clear() }
  @return_day = return_day
}

pub fn Prep.set_van(edit self, spiral: Spiral, take van: List<Batch>) {
  spec was = old @stocks[Int(spiral)]
  claim @stocks == (old @stocks).with_item_at(Int(spiral), Stock { ..was, van: old van })
  claim old van == was.van or not @is_van_sample

  if van == @stock(spiral).van { return }
  @stocks[Int(spiral)].van = van
  (@is_van_checked, @is_van_sample) = (false, false)
  @laid_out.retain(shelf => shelf != spiral.shelf)
}

pub fn Prep.confirm_van(edit self) { (@is_van_checked, @is_van_sample) = (true, false) }

pub fn Prep.unconfirm_van(edit self) { @is_van_checked = false }

pub fn Prep.confirm_tray(edit self, shelf: Shelf) {
  claim every other: Shelf {
    @laid_out.has(other) == (other == shelf or (old @laid_out).has(other))
  }

  if not @laid_out.has(shelf) { @laid_out.push(shelf) }
}

// On another day, more may have been sold. So her entries are kept, but have to be confirmed again.
pub fn Prep.move_to(edit self, today: Day) {
  claim @day == today

  var stocks = copy @stocks

  // A sample delivery that she has neither confirmed nor edited stays fresh.
  if @is_van_sample {
    for spiral in Spiral.all { stocks[Int(spiral)].van = sample.delivery(spiral, today) }
  }

  return_day = @return_day
  self = Prep { day: today, stocks, is_van_sample: @is_van_sample }
  @set_return_day(return_day)
}

pub fn Prep.is_counted(self) -> Bool { Shelf.all.all(shelf => @counted.has(shelf)) }

pub fn Prep.is_laid_out(self) -> Bool { Shelf.all.all(shelf => @laid_out.has(shelf)) }

pub fn Prep.is_ready(self) -> Bool {
  claim result
    == (@return_day is not none
      and @is_van_checked
      and every shelf: Shelf { @counted.has(shelf) and @laid_out.has(shelf) })

  @is_counted() and @return_day is not none and @is_van_checked and @is_laid_out()
}

pub fn Prep.plan_for(self, return_day: Day) -> Plan {
  claim every refill in result { refill.return_day == return_day }
  claim every place, refill in result { is_planned_from(refill, @stocks[place], return_day) }

  @stocks.map(stock => stock.plan_for(return_day))
}
