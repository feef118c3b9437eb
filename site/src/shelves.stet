// Every machine has this layout: four shelves of three spirals, each of which sells one food.
import json { Json }

pub const spirals_per_shelf = 3
pub const spiral_count = 12

pub type Shape = wedge | wrap | bowl | pot

pub table Shelf | label: Str {
  a             | "A"
  b             | "B"
  c             | "C"
  d             | "D"
}

pub table Spiral | label: Str | shelf: Shelf | food: Str             | shape: Shape | color: Literal {
  a1             | "A1"       | :a           | "Egg and cress"       | :wedge       | "#f4c83c"
  a2             | "A2"       | :a           | "Ham and cheddar"     | :wedge       | "#ee8f95"
  a3             | "A3"       | :a           | "Bacon and tomato"    | :wedge       | "#d6452f"
  b1             | "B1"       | :b           | "Chicken Caesar wrap" | :wrap        | "#7fb14a"
  b2             | "B2"       | :b           | "Falafel wrap"        | :wrap        | "#c9822d"
  b3             | "B3"       | :b           | "Hoisin duck wrap"    | :wrap        | "#93395b"
  c1             | "C1"       | :c           | "Greek salad"         | :bowl        | "#5cab55"
  c2             | "C2"       | :c           | "Tomato pasta"        | :bowl        | "#ec7d3c"
  c3             | "C3"       | :c           | "Beet and lentil"     | :bowl        | "#a8386f"
  d1             | "D1"       | :d           | "Berry yogurt"        | :pot         | "#7d5bc0"
  d2             | "D2"       | :d           | "Mango chunks"        | :pot         | "#ffab26"
  d3             | "D3"       | :d           | "Overnight oats"      | :pot         | "#b99368"
}

pub Shelf is Json
pub Spiral is Json

pub fn Shelf.spirals(self) -> List<Spiral> { Spiral.all.filter(spiral => spiral.shelf == self) }
