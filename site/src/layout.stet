// Where items lie in a carton. x counts squares from its left wall, and y from its floor.
import ./cartons { Carton }
import ./goods { Item, Length }

// An item in its place. A turned one is lying on its side.
pub data Piece { item: Item, x: Size, y: Size, is_turned: Bool = false }

pub fn Piece.width(self) -> Length {
  if @is_turned { @item.good.height } else { @item.good.width }
}

pub fn Piece.height(self) -> Length {
  if @is_turned { @item.good.width } else { @item.good.height }
}

pub fn Piece.right(self) -> Int { @x + @width() }
pub fn Piece.top(self) -> Int { @y + @height() }

pub fn Piece.covers(self, x: Int, y: Int) -> Bool { @x <= x < @right() and @y <= y < @top() }

pub fn Piece.is_inside(self, carton: Carton) -> Bool {
  @right() <= carton.width and @top() <= carton.height
}

pub fn are_apart(a: Piece, b: Piece) -> Bool {
  a.right() <= b.x or b.right() <= a.x or a.top() <= b.y or b.top() <= a.y
}

// The packer and the claims about him both rest on `is_inside` and `are_apart`. So these say,
// square by square, that neither lets too much through, and that neither asks for more room than it
// needs.
pub proof fn inside_means_no_square_is_outside(piece: Piece, carton: Carton) {
  claim piece.is_inside(carton) == every x in piece.x..piece.right() {
    every y in piece.y..piece.top() { x < carton.width and y < carton.height }
  }
}

pub proof fn apart_means_no_square_is_shared(a: Piece, b: Piece, x: Int, y: Int) {
  spec shared_x = max(a.x, b.x)
  spec shared_y = max(a.y, b.y)
  claim if are_apart(a, b) {
    not (a.covers(x, y) and b.covers(x, y))
  } else {
    a.covers(shared_x, shared_y) and b.covers(shared_x, shared_y)
  }
}

// Nothing sticks out of the carton, and no two pieces overlap.
pub spec fn is_sound(pieces: [Piece], carton: Carton) -> Bool {
  every i, piece in pieces {
    piece.is_inside(carton) and every earlier in 0..i { are_apart(pieces[earlier], piece) }
  }
}

// A layout of just these items, each of them once.
pub spec fn is_layout(pieces: [Piece], items: [Item], carton: Carton) -> Bool {
  is_sound(pieces, carton) and is_permutation(pieces.map(piece => piece.item), items)
}

// Somebody could get the items into the carton, by whatever method.
pub spec fn can_hold(carton: Carton, items: [Item]) -> Bool {
  any pieces: List<Piece> { is_layout(pieces, items, carton) }
}
