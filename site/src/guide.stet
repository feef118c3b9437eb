// Where she is in the guide. None of this is saved.
import ./machine { Shelf }

pub var shelf = Shelf.a

pub fn show_shelf(chosen: Shelf) { @shelf = chosen }

pub fn show_first_unticked(ticked: [Shelf]) {
  @shelf = Shelf.all.first_where(other => not ticked.has(other)) else Shelf.a
}
