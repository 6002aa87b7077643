// A parcel is a carton with some items laid out in it. `pack` is the only way to make one, and
// nothing changes one, so every parcel on the page keeps the rules below.
import ./cartons { Carton, Shelf }
import ./empty_squares { count_empty, each_piece_takes_its_area }
import ./goods { Item }
import ./layout { Piece, can_hold, is_layout }
import ./packer { arrange }

// The packing slip has this many lines. With no limit, the best play would be never to seal, and
// to let the packer fill one Behemoth after another.
pub const max_items = 8

pub type Parcel {
  pub readonly items: List<Item>,
  pub readonly shelf: Shelf,
  pub readonly carton: Carton,
  pub readonly pieces: List<Piece>,
}
  claim 1 <= @items.size <= max_items
  // Each item is laid out exactly once, inside the carton and clear of the others.
  claim is_layout(@pieces, @items, @carton)
  // The carton is from the shelf, and nobody could get the items into a smaller one from there.
  claim @shelf.cartons.has(@carton)
  claim every smaller in @shelf.cartons {
    if smaller.area() < @carton.area() { not can_hold(smaller, @items) }
  }

// The items fit on one packing slip, and in some carton from the shelf.
pub spec fn can_travel(items: [Item], shelf: Shelf) -> Bool {
  1 <= items.size <= max_items and any carton in shelf.cartons { can_hold(carton, items) }
}

pub proof fn any_good_can_travel_alone(item: Item, shelf: Shelf) {
  claim can_travel([item], shelf)

  prove is_layout([Piece { item, x: 0, y: 0 }], [item], :behemoth)
}

// Returns none if the items can't travel together.
pub fn pack(items: [Item], shelf: Shelf) -> Parcel? {
  claim if result is some(parcel) { parcel.items == items and parcel.shelf == shelf }
  claim (result is not none) == can_travel(items, shelf)
  claim never panics except ["deep recursion"]
  claim terminates

  if items.is_empty() or items.size > max_items { return none }

  for carton in shelf.cartons {
    if arrange(items, carton) is some(pieces) { return Parcel { items, shelf, carton, pieces } }
  }

  none
}

// The number of empty squares.
pub fn Parcel.air(self) -> Int {
  claim result == count_empty(@pieces, @carton.width, @carton.height)
  claim result >= 0

  proof each_piece_takes_its_area(@pieces, @carton)
  @carton.area() - @pieces.sum(piece => piece.item.area())
}

// The harm that the layout rules are there to prevent, said square by square.
pub proof fn nothing_is_crushed_or_sticks_out(parcel: Parcel, x: Int, y: Int) {
  claim every i, a in parcel.pieces {
    every j, b in parcel.pieces {
      if a.covers(x, y) and b.covers(x, y) { i == j }
    }
  }

  claim every piece in parcel.pieces {
    if piece.covers(x, y) {
      0 <= x < parcel.carton.width and 0 <= y < parcel.carton.height
    }
  }
}

pub spec fn empty_squares_in(parcels: [Parcel]) -> Int {
  parcels.sum(parcel => count_empty(parcel.pieces, parcel.carton.width, parcel.carton.height))
}

pub fn total_air(parcels: [Parcel]) -> Int {
  claim result == empty_squares_in(parcels)
  claim never panics

  parcels.sum(parcel => parcel.air())
}
