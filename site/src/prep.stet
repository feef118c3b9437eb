// All that she settles while the door is still shut. Changing something takes back each
// confirmation that depended on it.
import format { Flat }
import json { Json }
import ./entries { Entries, SpiralEntries }
import ./refill { Day, Level, Refill, Row, count_new, lasts, pack_count }
import ./sample
import ./shelves { Shelf, Spiral, spiral_count }
import ./steps { Plan }
import ./van { Batch, left_after_loading, packs_dated }
import ./visit { Outcome }

// Her entries for one spiral, and the van's stock of its food. A save has the entries' fields
// beside `van`, so they're Flat.
pub data Stock is Json { flat_entries: Flat<SpiralEntries>, van: List<Batch> }

pub fn Stock.new(entries: SpiralEntries, van: List<Batch>) -> Stock {
  Stock { flat_entries: Flat(entries), van }
}

pub fn Stock.entries(self) -> read SpiralEntries { @flat_entries.value }

pub fn Stock.van_expiring_before(self, day: Day) -> Int {
  @van.filter(batch => not lasts(batch.use_by, day)).sum(batch => Int(batch.count))
}

pub spec fn Stock.in_van(self, day: Day) -> Int { packs_dated(@van, day) }

pub spec fn Stock.good_in_van(self, return_day: Day) -> Int {
  @van.sum(batch => if batch.use_by >= return_day { Int(batch.count) } else { 0 })
}

// The refill starts from what she counted. It loads no more of a date than the van's batches have,
// takes the earliest that last, and stops at the level, or short of it when those have run out.
pub spec fn is_planned_from(refill: Refill, stock: Stock, return_day: Day) -> Bool {
  good_found = refill.found.count(held => held is some(day) and day >= return_day)
  refill.found == stock.entries().found()
    and refill.return_day == return_day
    and refill.level == stock.entries().level
    and refill.packs.size
      == max(good_found, min(stock.entries().level, good_found + stock.good_in_van(return_day)))
    and (every day: Day { count_new(refill.packs, day) <= stock.in_van(day) })
    and every pack in refill.packs {
      every day: Day {
        if pack.from is none and return_day <= day < pack.use_by {
          count_new(refill.packs, day) == stock.in_van(day)
        }
      }
    }
}

fn Stock.plan_for(self, return_day: Day) -> Refill {
  claim is_planned_from(result, self, return_day)

  packs = @van.flat_map(batch => List.filled(batch.count, batch.use_by))
  prove every day: Day { packs.count(other => other == day) == @in_van(day) }
  prove packs.count(day => day >= return_day) == @good_in_van(return_day)
  Refill(@entries().found(), packs, return_day, level: @entries().level)
}

pub type Prep {
  pub readonly day: Day,
  pub readonly stocks: List<Stock>,
  pub readonly counted: List<Shelf> = [],
  pub readonly return_day: Day? = none,
  pub readonly is_van_checked: Bool = false,
  pub readonly laid_out: List<Shelf> = [],
  // She has neither confirmed nor edited the van.
  pub readonly is_van_sample: Bool,
}
  claim not (@is_van_sample and @is_van_checked)
  claim @stocks.size == spiral_count
  claim if @return_day is some(return_day) { return_day > @day }
  // A confirmation never outlasts a change to what it confirmed.
  claim every pub method {
    every spiral: Spiral { is_as_confirmed(old self, self, spiral) }
  }
  // Nothing is confirmed for her.
  claim every pub method except [confirm_count] {
    every shelf in @counted { (old @counted).has(shelf) }
  }
  claim every pub method except [confirm_van] { old @is_van_checked or not @is_van_checked }
  claim every pub method except [confirm_tray] {
    every shelf in @laid_out { (old @laid_out).has(shelf) }
  }
  // A van that she has confirmed or edited stands for real labels, so only she changes it.
  claim every pub method except [set_van] {
    (every place, stock in @stocks { stock.van == (old @stocks)[place].van }) or old @is_van_sample
  }
  claim every pub method { old @is_van_sample or not @is_van_sample }
  // Only she changes what's known to be in the machine.
  claim every pub method except [set_left, correct] {
    every place, stock in @stocks {
      stock.entries().last_load == (old @stocks)[place].entries().last_load
        and stock.entries().left == (old @stocks)[place].entries().left
    }
  }
  claim every pub method except [set_level] {
    every place, stock in @stocks {
      stock.entries().level == (old @stocks)[place].entries().level
    }
  }

pub spec fn is_as_confirmed(before: Prep, after: Prep, spiral: Spiral) -> Bool {
  (was, now) = (before.stocks[Int(spiral)], after.stocks[Int(spiral)])
  same_count = after.day == before.day
    and now.entries().last_load == was.entries().last_load
    and now.entries().left == was.entries().left
  same_van = after.day == before.day and now.van == was.van
  same_plan = same_count
    and same_van
    and after.return_day == before.return_day
    and now.entries().level == was.entries().level
  (same_count or not after.counted.has(spiral.shelf))
    and (same_van or not after.is_van_checked)
    and (same_plan or not after.laid_out.has(spiral.shelf))
}

pub Prep is Json {
  version = 2

  fn upgrade(take old: PrepV1) -> Prep {
    is_van_sample = not old.is_van_checked
      and Spiral.all.all(spiral => sample.is_delivery(old.stocks[Int(spiral)].van, spiral, old.day))
    Prep {
      day: old.day,
      stocks: old.stocks,
      counted: old.counted,
      return_day: old.return_day,
      is_van_checked: old.is_van_checked,
      laid_out: old.laid_out,
      is_van_sample,
    }
  }
}

// This was saved when a sample van was only known by its batches.
type PrepV1 {
  day: Day,
  stocks: List<Stock>,
  counted: List<Shelf> = [],
  return_day: Day? = none,
  is_van_checked: Bool = false,
  laid_out: List<Shelf> = [],
}
  claim @stocks.size == spiral_count
  claim if @return_day is some(return_day) { return_day > @day }

pub PrepV1 is Json

pub fn Prep.of_sample(today: Day) -> Prep {
  claim result.day == today and result.counted.is_empty() and not result.is_van_checked

  stocks =
    Spiral.all.map(spiral => Stock(sample.entries(spiral, today), sample.delivery(spiral, today)))
  Prep { day: today, stocks, is_van_sample: true }
}

// The sample again, but with her fill levels.
pub fn Prep.reset(self) -> Prep {
  claim every place, stock in result.stocks {
    stock.entries().level == @stocks[place].entries().level
  }

  stocks = Spiral.all.map(spiral => {
    entries = SpiralEntries {
      ..sample.entries(spiral, @day),
      level: @stock(spiral).entries().level,
    }

    Stock(entries, sample.delivery(spiral, @day))
  })

  Prep { day: @day, stocks, is_van_sample: true }
}

// What she starts from once a visit has ended. There's an outcome for each spiral.
pub fn Prep.after_visit(self, outcomes: [Outcome]) -> Prep {
  proved require outcomes.size == spiral_count
  claim every place, stock in result.stocks {
    (was, outcome) = (@stocks[place], outcomes[place])
    stock.entries().last_load == outcome.row
      and stock.entries().level == was.entries().level
      and every day: Day {
        stock.in_van(day)
          == max(was.in_van(day) - outcome.loaded.count(pack => pack.use_by == day), 0)
      }
  }

  claim result.day == @day and result.counted.is_empty() and not result.is_van_checked

  stocks = List.filled_by(spiral_count, place => {
    (was, outcome) = (@stocks[place], outcomes[place])
    Stock(was.entries().holding(outcome.row), left_after_loading(was.van, outcome.loaded))
  })

  Prep { day: @day, stocks, is_van_sample: false }
}

pub fn Prep.entries(self) -> Entries {
  claim result.return_day == @return_day
  claim every place, stock in @stocks { result.spirals[place] == stock.entries() }

  Entries { spirals: @stocks.map(stock => stock.entries()), return_day: @return_day }
}

// The same van at another machine, with nothing confirmed. A return day that has come is dropped.
pub fn Prep.with_entries(self, entries: Entries) -> Prep {
  claim result.entries().spirals == entries.spirals
  claim if entries.return_day is some(day) and day > @day {
    result.return_day == day
  } else {
    result.return_day is none
  }

  claim every place, stock in result.stocks { stock.van == @stocks[place].van }
  claim result.day == @day and result.is_van_sample == @is_van_sample
  claim result.counted.is_empty() and not result.is_van_checked and result.laid_out.is_empty()

  stocks = List.filled_by(spiral_count, place => Stock(entries.spirals[place], @stocks[place].van))
  return_day = @as_return_day(entries.return_day)
  Prep { day: @day, stocks, return_day, is_van_sample: @is_van_sample }
}

pub fn Prep.stock(self, spiral: Spiral) -> read Stock { @stocks[Int(spiral)] }

pub fn Prep.set_left(edit self, spiral: Spiral, left: Int) {
  spec was = old @stocks[Int(spiral)]
  claim if 0 <= left <= was.entries().last_load.count(held => held is not none) {
    @stocks == (old @stocks).with_item_at(
      Int(spiral),
      Stock(SpiralEntries { ..was.entries(), left }, was.van),
    )
  } else {
    identical(self, old self)
  }

  if not (0 <= left <= pack_count(@stock(spiral).entries().last_load)) { return }
  @stocks[Int(spiral)].flat_entries.value.left = left
  @recount(spiral.shelf)
}

// This is for a spiral that doesn't hold what its record says.
pub fn Prep.correct(edit self, spiral: Spiral, found: Row) {
  claim @stocks[Int(spiral)].entries().found() == found
  claim every place, stock in @stocks { place == Int(spiral) or stock == (old @stocks)[place] }

  @stocks[Int(spiral)] = Stock(@stock(spiral).entries().holding(found), @stock(spiral).van)
  @recount(spiral.shelf)
}

pub fn Prep.set_level(edit self, spiral: Spiral, level: Level) {
  spec was = old @stocks[Int(spiral)]
  claim @stocks == (old @stocks).with_item_at(
    Int(spiral),
    Stock(SpiralEntries { ..was.entries(), level }, was.van),
  )
  claim @counted == old @counted and @is_van_checked == old @is_van_checked

  if level == @stock(spiral).entries().level { return }
  @stocks[Int(spiral)].flat_entries.value.level = level
  @laid_out.retain(shelf => shelf != spiral.shelf)
}

fn Prep.recount(edit self, shelf: Shelf) {
  @counted.retain(other => other != shelf)
  @laid_out.retain(other => other != shelf)
}

pub fn Prep.confirm_count(edit self, shelf: Shelf) {
  claim every other: Shelf {
    @counted.has(other) == (other == shelf or (old @counted).has(other))
  }

  if not @counted.has(shelf) { @counted.push(shelf) }
}

// A day that isn't after today leaves her with no return day.
pub fn Prep.as_return_day(self, wanted: Day?) -> Day? {
  if wanted is some(day) and day > @day { wanted } else { none }
}

pub fn Prep.set_return_day(edit self, wanted: Day?) {
  claim if wanted is some(day) and day > @day { @return_day == day } else { @return_day is none }
  claim identical(@stocks, old @stocks)

  return_day = @as_return_day(wanted)
  if return_day != @return_day { @laid_out.clear() }
  @return_day = return_day
}

pub fn Prep.set_van(edit self, spiral: Spiral, take van: List<Batch>) {
  spec was = old @stocks[Int(spiral)]
  claim @stocks == (old @stocks).with_item_at(Int(spiral), Stock { ..was, van: old van })
  claim old van == was.van or not @is_van_sample

  if van == @stock(spiral).van { return }
  @stocks[Int(spiral)].van = van
  (@is_van_checked, @is_van_sample) = (false, false)
  @laid_out.retain(shelf => shelf != spiral.shelf)
}

pub fn Prep.confirm_van(edit self) { (@is_van_checked, @is_van_sample) = (true, false) }

pub fn Prep.unconfirm_van(edit self) { @is_van_checked = false }

pub fn Prep.confirm_tray(edit self, shelf: Shelf) {
  claim every other: Shelf {
    @laid_out.has(other) == (other == shelf or (old @laid_out).has(other))
  }

  if not @laid_out.has(shelf) { @laid_out.push(shelf) }
}

// On another day, more may have been sold. So her entries are kept, but have to be confirmed again.
pub fn Prep.start_day(edit self, today: Day) {
  claim @day == today

  var stocks = copy @stocks

  // A sample delivery that she has neither confirmed nor edited stays fresh.
  if @is_van_sample {
    for spiral in Spiral.all { stocks[Int(spiral)].van = sample.delivery(spiral, today) }
  }

  return_day = @return_day
  self = Prep { day: today, stocks, is_van_sample: @is_van_sample }
  @set_return_day(return_day)
}

pub fn Prep.is_counted(self) -> Bool { Shelf.all.all(shelf => @counted.has(shelf)) }

pub fn Prep.is_laid_out(self) -> Bool { Shelf.all.all(shelf => @laid_out.has(shelf)) }

pub fn Prep.is_ready(self) -> Bool {
  claim result
    == (@return_day is not none
      and @is_van_checked
      and every shelf: Shelf { @counted.has(shelf) and @laid_out.has(shelf) })

  @is_counted() and @return_day is not none and @is_van_checked and @is_laid_out()
}

pub fn Prep.plan_for(self, return_day: Day) -> Plan {
  claim every refill in result { refill.return_day == return_day }
  claim every place, refill in result { is_planned_from(refill, @stocks[place], return_day) }

  @stocks.map(stock => stock.plan_for(return_day))
}
