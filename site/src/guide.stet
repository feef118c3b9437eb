// Where she is in the guide. This isn't saved, since a reload goes to the first thing left to do.
import ./shelves { Shelf }
import ./stage { Stage, nearest_allowed }
import ./store

var wanted = nearest_allowed(:lay_out, store.book)
pub live current = nearest_allowed(@wanted, store.book)
pub var shelf = first_shelf_to_do(nearest_allowed(:lay_out, store.book))

fn first_shelf_to_do(at: Stage) -> Shelf {
  prep = store.book.prep
  ticked = if at == :count { prep.counted } else { prep.laid_out }
  Shelf.all.first_where(other => not ticked.has(other)) else Shelf.a
}

pub fn show_shelf(chosen: Shelf) { @shelf = chosen }

// If she can't go that far yet, this goes to the next shelf that she has to confirm.
pub fn go_to(next: Stage) {
  @wanted = nearest_allowed(next, store.book)
  @shelf = first_shelf_to_do(@wanted)
  Window.focus("heading")
  Window.scroll_to("top")
}

pub var shows_route = false

pub fn show_route(is_shown: Bool) { @shows_route = is_shown }
