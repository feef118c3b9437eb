// Says what each cutaway drawing shows.
import ./refill { Day, Pack, Refill }
import ./steps { Task }

pub type Look = plain | pulling | moving | loading

// `to` is the coil that a moving pack is headed for.
pub data Drawn { key id: Int, coil: Int, use_by: Day, look: Look = :plain, to: Int? = none }

// A pack keeps its id as the ones ahead of it are sold, so that it's seen to slide forward.
pub fn standing(found: [Day?], turns: Int = 0) -> List<Drawn> {
  var packs = List<Drawn>()
  for coil, held in found {
    if held is some(use_by) { packs.push(Drawn { id: turns + coil, coil, use_by }) }
  }

  packs
}

pub fn during(task: Task, refill: Refill) -> List<Drawn> {
  match task {
    :clear => clearing(refill)
    :load => planned(refill, pack => if pack.is_new() { :loading } else { :plain })
  }
}

pub fn after(task: Task, refill: Refill) -> List<Drawn> {
  planned(refill, _ => :plain)
    .filter(drawn => task == :load or not refill.packs[drawn.coil].is_new())
}

fn planned(refill: Refill, look_of: fn(Pack) -> Look) -> List<Drawn> {
  List.filled_by(refill.packs.size, coil => {
    pack = refill.packs[coil]
    Drawn { id: coil, coil, use_by: pack.use_by, look: look_of(pack) }
  })
}

fn clearing(refill: Refill) -> List<Drawn> {
  standing(refill.found).map(drawn => {
    match refill.packs.find_where(pack => pack.from == drawn.coil) {
      none => Drawn { ..drawn, look: :pulling }
      some(to) if to != drawn.coil => Drawn { ..drawn, look: :moving, to }
      else => drawn
    }
  })
}
