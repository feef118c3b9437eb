// The van's batches of one food, and how loading takes packs off them.
import json { Json }
import ./refill { Day, Pack }

pub type Quantity = Int where 0 <= it <= 99, "Enter from 0 to 99 packs."

pub data Batch is Json { count: Quantity, use_by: Day }

pub spec fn packs_dated(van: [Batch], day: Day) -> Int {
  van.sum(batch => if batch.use_by == day { Int(batch.count) } else { 0 })
}

pub fn left_after_loading(take van: List<Batch>, loaded: [Pack]) -> List<Batch> {
  claim every day: Day {
    packs_dated(result, day)
      == max(packs_dated(old van, day) - loaded.count(pack => pack.use_by == day), 0)
  }

  claim if loaded.is_empty() { result == old van }

  for pack in loaded { take_pack(edit van, pack.use_by) }
  van
}

// It comes from the first batch that has one. A batch that she entered as empty isn't touched.
fn take_pack(edit van: List<Batch>, use_by: Day) {
  claim every day: Day {
    packs_dated(van, day) == max(packs_dated(old van, day) - Int(day == use_by), 0)
  }

  // Only a save that was altered by hand can lack the pack, and its visit still has to end.
  place = van.find_where(batch => batch.use_by == use_by and batch.count > 0) else return
  if van[place].count == 1 { _ = van.remove(place) } else { van[place].count -= 1 }
}
