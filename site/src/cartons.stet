import ./goods { Length }

// The sizes are awkward on purpose: each suits different goods, and the last is far too large.
pub table Carton | label: Str  | width: Length | height: Length {
  tiddler        | "Tiddler"   | 3             | 2
  cube           | "Cube"      | 3             | 3
  shoebox        | "Shoebox"   | 4             | 3
  plank          | "Plank"     | 7             | 2
  pizza_box      | "Pizza box" | 4             | 4
  drawer         | "Drawer"    | 6             | 3
  sleeve         | "Sleeve"    | 10            | 2
  hatbox         | "Hatbox"    | 5             | 5
  behemoth       | "Behemoth"  | 11            | 8
}

pub fn Carton.area(self) -> Int { @width * @height }

// The cartons that the packer chooses from. A single order has the usual five, as Monday does.
pub table Shelf | cartons: [Carton; 5] {
  usual         | [:tiddler, :shoebox, :plank, :hatbox, :behemoth]
  tuesday       | [:tiddler, :shoebox, :drawer, :hatbox, :behemoth]
  wednesday     | [:tiddler, :pizza_box, :drawer, :hatbox, :behemoth]
  thursday      | [:cube, :pizza_box, :drawer, :hatbox, :behemoth]
  friday        | [:cube, :pizza_box, :drawer, :sleeve, :behemoth]
}

pub proof fn a_shelf_has_its_smallest_first(shelf: Shelf) {
  claim every i in 1..5 { shelf.cartons[i - 1].area() < shelf.cartons[i].area() }
}
