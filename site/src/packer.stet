// The packer's method for one carton. He takes the largest item first, and tries it in every spot
// from the floor up, both upright and on its side. When one won't go in, he moves the one before.
import ./cartons { Carton }
import ./goods { Item }
import ./layout { Piece, are_apart, is_sound }

pub fn arrange(items: [Item], carton: Carton) -> List<Piece>? {
  claim if result is some(pieces) {
    is_sound(pieces, carton) and is_permutation(pieces.map(piece => piece.item), items)
  }

  if items.sum(item => item.area()) > carton.area() { return none }

  var pieces = List<Piece>()
  largest_first = items.sorted_by(item => -item.area())
  if place_all(largest_first, carton, edit pieces) { pieces } else { none }
}

// Adds all the items round the pieces that are there, or else adds none and returns false.
fn place_all(items: [Item], carton: Carton, edit pieces: List<Piece>) -> Bool {
  proved require is_sound(pieces, carton)
  claim is_sound(pieces, carton)
  claim if result {
    pieces.map(piece => piece.item) == (old pieces).map(piece => piece.item) + items
  } else {
    pieces == old pieces
  }

  item = items.first() else return true
  for spot in free_spots(item, carton, pieces) {
    invariant pieces == old pieces

    pieces.push(spot)
    if place_all(items[1..], carton, edit pieces) { return true }
    _ = pieces.pop()
  }

  false
}

fn free_spots(item: Item, carton: Carton, pieces: [Piece]) -> List<Piece> {
  claim every spot in result {
    spot.item == item
      and spot.is_inside(carton)
      and every piece in pieces { are_apart(piece, spot) }
  }

  var spots = List<Piece>()
  for y in 0..carton.height {
    for x in 0..carton.width {
      for is_turned in [false, true] {
        // Turning a square would only repeat the search.
        if is_turned and item.good.width == item.good.height { continue }

        spot = Piece { item, x, y, is_turned }
        if spot.is_inside(carton) and pieces.all(piece => are_apart(piece, spot)) {
          spots.push(spot)
        }
      }
    }
  }

  spots
}
