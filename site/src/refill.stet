// Plans one spiral: what comes out, what goes in, and the order in which it all ends up.
import json { Json }
import time

pub const coils = 6

// How many packs new stock brings a spiral up to.
pub type Level = Int where 0 <= it <= coils

// A calendar day, counted from the start of 1970.
pub type Day = time.DayNumber

// The use-by day in each coil of a spiral, from the front, which sells first, to the back. A coil
// is empty if it has none, or if it's past the end of the list.
pub type Row = List<Day?> where it.size <= coils

pub spec fn held_in(row: [Day?], coil: Int) -> Day? { row.get(coil) else none }

pub fn pack_count(row: [Day?]) -> Int { row.count(held => held is not none) }

// `from` is the coil that the pack was found in, counted from 0. New stock has none.
pub data Pack is Json { use_by: Day, from: Int? = none }

pub fn Pack.is_new(self) -> Bool { @from is none }

pub type Refill {
  pub readonly found: Row,
  pub readonly return_day: Day,
  pub readonly packs: List<Pack>,
  pub readonly level: Level = coils,
}
  claim @packs.size <= coils
  // New packs never take a spiral past its level.
  claim @packs.size <= @level or every pack in @packs { pack.from is not none }
  // No later date is ahead of an earlier one.
  // allow(slow-guard): A spiral has six coils.
  claim every behind in 0..@packs.size {
    every ahead in 0..behind { @packs[ahead].use_by <= @packs[behind].use_by }
  }
  // Nothing expires before the driver is back.
  claim every pack in @packs { pack.use_by >= @return_day }
  // Each old pack in the plan was really found in the coil that it names.
  claim every pack in @packs {
    if pack.from is some(coil) { 0 <= coil < @found.size and @found[coil] == pack.use_by }
  }
  // Each pack that was found, and will last, is kept just once.
  // allow(slow-guard): A spiral has six coils.
  claim every coil, held in @found {
    if held is some(day) and day >= @return_day { @packs.count(pack => pack.from == coil) == 1 }
  }

pub Refill is Json

// Food may be sold on its use-by day, so a pack that's dated the day of her return can stay.
pub fn lasts(use_by: Day, return_day: Day) -> Bool { use_by >= return_day }

pub spec fn count_new(packs: [Pack], day: Day) -> Int {
  packs.count(pack => pack.from is none and pack.use_by == day)
}

// Keeps all that lasts, and fills up to the level with the earliest of the stock that lasts.
// Neither list has to be in order.
pub fn Refill.new(found: Row, stock: [Day], return_day: Day, level: Level = coils) -> Refill {
  spec good_found = found.count(held => held is some(day) and day >= return_day)
  spec good_stock = stock.count(day => day >= return_day)
  claim result.found == found and result.return_day == return_day and result.level == level

  // No good food is thrown away, and the spiral isn't left short while there's good stock for it.
  claim result.packs.count(pack => pack.from is not none) == good_found
  claim result.packs.size == max(good_found, min(level, good_found + good_stock))

  // Each new pack is from the stock, and no pack of the stock is loaded twice.
  claim every pack in result.packs {
    if pack.from is none { stock.has(pack.use_by) }
  }

  claim every day: Day {
    count_new(result.packs, day) <= stock.count(other => other == day)
  }

  // No good stock is left behind for a later date.
  claim every pack in result.packs {
    every day: Day {
      if pack.from is none and return_day <= day < pack.use_by {
        count_new(result.packs, day) == stock.count(other => other == day)
      }
    }
  }

  var packs = List<Pack>()
  for coil, held in found {
    use_by = held else continue
    if lasts(use_by, return_day) { packs.push(Pack { use_by, from: coil }) }
  }

  taken = earliest_that_last(stock, return_day, max(level - packs.size, 0))
  new_packs = taken.map(use_by => Pack { use_by })

  // The new packs in the plan are just those taken, before the sort and after it.
  prove every pack in packs { pack.from is not none }
  prove every day: Day { count_new(packs, day) == 0 }
  prove every day: Day {
    count_new(new_packs, day) == taken.count(other => other == day)
  }

  packs.append(new_packs)
  prove every day: Day { count_new(packs, day) == taken.count(other => other == day) }

  // The sort is stable, so an old pack stays ahead of a new one with the same date.
  packs.sort_by(pack => pack.use_by)
  prove every day: Day { count_new(packs, day) == taken.count(other => other == day) }
  prove every pack in packs {
    if pack.from is none { taken.has(pack.use_by) }
  }

  Refill { found, return_day, packs, level }
}

fn earliest_that_last(stock: [Day], return_day: Day, room: Size) -> List<Day> {
  claim result.size == min(room, stock.count(day => day >= return_day))
  claim every day in result { day >= return_day and stock.has(day) }
  claim every day: Day {
    result.count(other => other == day) <= stock.count(other => other == day)
  }

  claim every later in result {
    every day: Day {
      if return_day <= day < later {
        result.count(other => other == day) == stock.count(other => other == day)
      }
    }
  }

  usable = stock.filter(use_by => lasts(use_by, return_day)).sorted()
  size = min(room, usable.size)
  prove every day: Day {
    usable.count(other => other == day)
      == usable[..size].count(other => other == day) + usable[size..].count(other => other == day)
  }

  usable[..size]
}

pub fn Refill.pulled(self) -> List<Pack> {
  claim result.size == @found.count(held => held is some(day) and day < @return_day)

  // Each pack that won't last is pulled just once, from its own coil, and no other is.
  claim every coil, held in @found {
    result.count(pack => pack.from == coil) == Int(held is some(day) and day < @return_day)
  }

  claim every pack in result {
    pack.from is some(coil) and 0 <= coil < @found.size and @found[coil] == pack.use_by
  }

  var pulled = List<Pack>()
  for coil, held in @found {
    use_by = held else continue
    if not lasts(use_by, @return_day) { pulled.push(Pack { use_by, from: coil }) }
  }

  pulled
}

pub fn Refill.kept(self) -> List<Pack> { @packs.filter(pack => not pack.is_new()) }

pub fn Refill.loaded(self) -> List<Pack> { @packs.filter(pack => pack.is_new()) }

// `short` is the packs missing from the levels. A spiral that's over its own makes up for no other.
pub data Totals { pulled: Int, kept: Int, loaded: Int, short: Int }

pub fn totals(refills: [Refill]) -> Totals {
  Totals {
    pulled: refills.sum(refill => refill.pulled().size),
    kept: refills.sum(refill => refill.kept().size),
    loaded: refills.sum(refill => refill.loaded().size),
    short: refills.sum(refill => max(refill.level - refill.packs.size, 0)),
  }
}
