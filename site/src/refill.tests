fn kept(use_by: Day, coil: Int) -> Pack { Pack { use_by, from: coil } }

fn fresh(use_by: Day) -> Pack { Pack { use_by } }

test "a pack dated the day of her return stays, and one dated the day before goes" {
  refill = Refill([9, 10, 11], [], 10)
  expect refill.pulled() == [kept(9, 0)]
  expect refill.packs == [kept(10, 1), kept(11, 2)]
}

test "new stock goes ahead of a later old pack, and behind one with the same date" {
  expect Refill([12], [13, 12, 11], 10).packs == [fresh(11), kept(12, 0), fresh(12), fresh(13)]
}

test "when there's too much stock, the earliest that lasts is loaded" {
  expect Refill([10, 10, 10, 10], [14, 9, 12, 13, 11], 10).loaded() == [fresh(11), fresh(12)]
}

test "a spiral that was found out of order is put right" {
  refill = Refill([14, 8, 11], [], 10)
  expect refill.pulled() == [kept(8, 1)]
  expect refill.packs == [kept(11, 2), kept(14, 0)]
}

test "a return far in the future empties the spiral" {
  expect totals([Refill([9, 10], [11], 2_000_000)])
    == Totals { pulled: 2, kept: 0, loaded: 0, short: 6 }
}

test "new packs stop at the level, and good ones above it stay without hiding another's shortage" {
  (topped_up, over) =
    (Refill([9, 12], [13, 11], 10, level: 2), Refill([12, 12], [11], 10, level: 0))
  expect topped_up.packs == [fresh(11), kept(12, 1)] and over.packs == [kept(12, 0), kept(12, 1)]
  expect totals([topped_up, over, Refill([], [11], 10, level: 4)]).short == 3
}

type NearDay = Int where 0 <= it <= 6

test "each pack found is pulled or kept just once, and each new one is from the stock" (
  days: List<NearDay?>,
  stock: List<NearDay>,
  return_day: NearDay,
) {
  found: Row = days[..min(days.size, coils)].map(held => held.map(day => Day(day)))
  refill = Refill(found, stock.map(day => Day(day)), return_day)
  old_packs = (refill.pulled() + refill.kept()).sorted_by(pack => pack.from else -1)
  in_coils = List.filled_by(found.size, coil => found[coil].map(day => kept(day, coil)))
  expect old_packs == in_coils.filter_map(held => held)

  loaded = refill.loaded().map(pack => Int(pack.use_by))
  usable = stock.filter(day => day >= return_day).map(day => Int(day)).sorted()
  expect loaded == usable[..loaded.size]
}
