// What she has entered about a machine, which it keeps while she's at another.
import json { Json }
import ./refill { Day, Level, Row, coils, pack_count }
import ./shelves { spiral_count }

pub data SpiralEntries is Json { last_load: Row, left: Int, level: Level = coils }
  where 0 <= left <= pack_count(last_load)

// The spiral has just that row, none of which has been sold.
pub fn SpiralEntries.holding(self, row: Row) -> SpiralEntries {
  SpiralEntries { last_load: row, left: pack_count(row), level: @level }
}

// A spiral sells from the front, so what's left is the back of its last load.
pub fn SpiralEntries.found(self) -> Row {
  spec gone = @last_load.size - result.size
  claim result.count(held => held is not none) == @left
  claim gone >= 0 and result == @last_load[gone..]
  claim gone == 0 or @last_load[gone - 1] is not none

  @last_load[@turns()..]
}

// Each turn brings everything forward by a coil, gaps and all, until the last pack sold has
// dropped.
pub fn SpiralEntries.turns(self) -> Int {
  var turns = 0
  while pack_count(@last_load[turns..]) > @left { turns += 1 }
  turns
}

pub fn SpiralEntries.sold(self) -> Int { pack_count(@last_load) - @left }

pub data Entries is Json { spirals: List<SpiralEntries>, return_day: Day? = none }
  where spirals.size == spiral_count

pub fn Entries.of_empty_machine() -> Entries {
  Entries { spirals: List.filled(spiral_count, SpiralEntries { last_load: [], left: 0 }) }
}

// By her counts, the machine holds a pack of that date.
pub spec fn Entries.holds(self, use_by: Day) -> Bool {
  any spiral in @spirals { spiral.found().has(use_by) }
}

pub fn Entries.earliest_use_by(self) -> Day? {
  claim if result is some(earliest) { @holds(earliest) }
  claim every use_by: Day {
    if @holds(use_by) { result is some(earliest) and earliest <= use_by }
  }

  @spirals.flat_map(spiral => spiral.found()).filter_map(held => held).min()
}
