// The packer's method for one carton. He takes the largest item first, and tries it in every spot
// from the floor up, both upright and on its side. When one won't go in, he moves the one before.
import ./cartons { Carton }
import ./empty_squares { each_piece_takes_its_area }
import ./goods { Item }
import ./layout { Piece, are_apart, can_hold, is_layout, is_sound }

pub fn arrange(items: [Item], carton: Carton) -> List<Piece>? {
  claim if result is some(pieces) { is_layout(pieces, items, carton) }
  claim (result is not none) == can_hold(carton, items)
  claim terminates

  proof a_layout_needs_its_area(items, carton)
  if items.sum(item => item.area()) > carton.area() { return none }

  var pieces = List<Piece>()
  largest_first = items.sorted_by(item => -item.area())
  prove every layout: List<Piece> {
    if is_layout(layout, items, carton) { can_finish(largest_first, carton, []) }
  } by {
    he_finds_the_rest(layout, largest_first, carton, [])
  }

  if place_all(largest_first, carton, edit pieces) { pieces } else { none }
}

// Adds all the items round the pieces that are there, or else adds none and returns false.
fn place_all(items: [Item], carton: Carton, edit pieces: List<Piece>) -> Bool {
  proved require is_sound(pieces, carton)
  claim is_sound(pieces, carton)
  claim result == can_finish(items, carton, old pieces)
  claim if result {
    pieces.map(piece => piece.item) == (old pieces).map(piece => piece.item) + items
  } else {
    pieces == old pieces
  }

  item = items.first() else return true
  spots = free_spots(item, carton, pieces)
  for tried, spot in spots {
    invariant pieces == old pieces
    invariant every failed in spots[..tried] {
      not can_finish(items[1..], carton, pieces + [failed])
    }

    pieces.push(spot)
    if place_all(items[1..], carton, edit pieces) { return true }
    _ = pieces.pop()
  }

  false
}

fn free_spots(item: Item, carton: Carton, pieces: [Piece]) -> List<Piece> {
  claim every spot in result { is_free_spot(spot, item, carton, pieces) }
  claim every spot: Piece {
    if is_free_spot(spot, item, carton, pieces) { result.has(spot) }
  }

  var spots = List<Piece>()
  for y in 0..carton.height {
    for x in 0..carton.width {
      invariant every spot: Piece {
        if is_free_spot(spot, item, carton, pieces)
            and (spot.y < y or (spot.y == y and spot.x < x)) {
          spots.has(spot)
        }
      }

      for is_turned in [false, true] {
        // Turning a square would only repeat the search.
        if is_turned and item.good.width == item.good.height { continue }

        spot = Piece { item, x, y, is_turned }
        if spot.is_inside(carton) and pieces.all(piece => are_apart(piece, spot)) {
          spots.push(spot)
        }
      }
    }
  }

  spots
}

spec fn is_free_spot(spot: Piece, item: Item, carton: Carton, pieces: [Piece]) -> Bool {
  spot.item == item
    and not (spot.is_turned and item.good.width == item.good.height)
    and spot.is_inside(carton)
    and every piece in pieces { are_apart(piece, spot) }
}

// The items can be added to the pieces one at a time, each in a free spot.
spec fn can_finish(items: [Item], carton: Carton, pieces: [Piece]) -> Bool {
  decreases items.size

  item = items.first() else return true
  any spot: Piece {
    is_free_spot(spot, item, carton, pieces) and can_finish(items[1..], carton, pieces + [spot])
  }
}

// If `rest` lays out the items round the pieces, he can copy it one item at a time, in any order.
proof fn he_finds_the_rest(rest: [Piece], items: [Item], carton: Carton, pieces: [Piece]) {
  require is_layout(rest, items, carton)
  require every piece in pieces {
    every other in rest { are_apart(piece, other) }
  }

  decreases items.size
  claim can_finish(items, carton, pieces)

  if items.size > 0 {
    item = items[0]
    if rest.find_where(piece => piece.item == item) is some(at) {
      spot = Piece {
        ..rest[at],
        is_turned: rest[at].is_turned and item.good.width != item.good.height,
      }

      // He'll try the spot that this item has in `rest`, though he leaves a square upright.
      prove is_free_spot(spot, item, carton, pieces)

      others = rest[..at] + rest[at + 1..]
      prove is_permutation(others.map(piece => piece.item), items[1..])
      he_finds_the_rest(others, items[1..], carton, pieces + [spot])
    }
  }
}

proof fn a_layout_needs_its_area(items: [Item], carton: Carton) {
  claim if can_hold(carton, items) { items.sum(item => item.area()) <= carton.area() }

  prove every layout: List<Piece> {
    if is_layout(layout, items, carton) { items.sum(item => item.area()) <= carton.area() }
  } by {
    each_piece_takes_its_area(layout, carton)
    permutation_sum(layout.map(piece => piece.item), items, item => item.area())
  }
}
