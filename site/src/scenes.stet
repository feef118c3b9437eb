// Says what each cutaway drawing shows.
import ./prep { Stock }
import ./refill { Day }

pub type Look = plain | expired | fresh | pulling | moving | loading

// `to` is the coil that a moving pack is headed for.
pub data Drawn { key id: Int, coil: Int, use_by: Day, look: Look = :plain, to: Int? = none }

// A pack keeps its id as the ones ahead of it are sold, so that it's seen to slide forward.
pub fn counted(stock: Stock) -> List<Drawn> {
  found = stock.found()
  List.filled_by(found.size, coil => Drawn { id: stock.sold() + coil, coil, use_by: found[coil] })
}
