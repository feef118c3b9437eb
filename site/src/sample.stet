// The sample machine's last load, and the van's sample delivery. Days are counted from today.
import ./entries { SpiralEntries }
import ./refill { Day }
import ./shelves { Spiral }
import ./van { Batch, Quantity }

data Sample { load: List<Int>, left: Int, van: List<(Quantity, Int)> }

table sample(spiral: Spiral) -> Sample {
  :a1 => Sample { load: [0, 0, 1, 1, 3, 3], left: 4, van: [(6, 4)] }
  :a2 => Sample { load: [1, 1, 4, 4, 4, 4], left: 2, van: [(2, 3), (4, 5)] }
  :a3 => Sample { load: [0, 0, 0, 2, 2, 2], left: 0, van: [(6, 4)] }
  :b1 => Sample { load: [-1, -1, 2, 2, 4, 4], left: 5, van: [(2, 1), (4, 5)] }
  :b2 => Sample { load: [2, 2, 3, 3, 5, 5], left: 3, van: [(1, 4), (3, 6)] }
  :b3 => Sample { load: [3, 3, 3, 4, 4, 4], left: 6, van: [(3, 5)] }
  :c1 => Sample { load: [0, 1, 1, 2, 2], left: 3, van: [(4, 4)] }
  :c2 => Sample { load: [2, 2, 4, 4, 5, 5], left: 4, van: [(4, 7)] }
  :c3 => Sample { load: [1, 3, 3, 5], left: 3, van: [(3, 6)] }
  :d1 => Sample { load: [2, 2, 6, 6, 8, 8], left: 5, van: [(4, 10)] }
  :d2 => Sample { load: [0, 0, 1, 1, 1, 1], left: 1, van: [(3, 3), (3, 4)] }
  :d3 => Sample { load: [3, 3, 7, 7, 7, 7], left: 3, van: [(2, 5), (2, 9)] }
}

pub fn entries(spiral: Spiral, today: Day) -> SpiralEntries {
  last_load = sample(spiral).load.map(days => some(Day(today + days)))
  SpiralEntries { last_load, left: sample(spiral).left }
}

pub fn delivery(spiral: Spiral, today: Day) -> List<Batch> {
  sample(spiral).van.map(((count, days)) => Batch { count, use_by: today + days })
}

pub fn is_delivery(van: [Batch], spiral: Spiral, today: Day) -> Bool {
  van.map(batch => (batch.count, Int(batch.use_by) - today)) == sample(spiral).van
}
