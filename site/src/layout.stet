// Where items lie in a carton. x counts squares from its left wall, and y from its floor.
import ./cartons { Carton }
import ./goods { Item, Length }

// An item in its place. A turned one is lying on its side.
pub data Piece { item: Item, x: Size, y: Size, is_turned: Bool = false }

pub fn Piece.width(self) -> Length {
  if @is_turned { @item.good.height } else { @item.good.width }
}

pub fn Piece.height(self) -> Length {
  if @is_turned { @item.good.width } else { @item.good.height }
}

pub fn Piece.right(self) -> Int { @x + @width() }
pub fn Piece.top(self) -> Int { @y + @height() }

pub fn Piece.covers(self, x: Int, y: Int) -> Bool { @x <= x < @right() and @y <= y < @top() }

pub fn Piece.is_inside(self, carton: Carton) -> Bool {
  @right() <= carton.width and @top() <= carton.height
}

pub fn are_apart(a: Piece, b: Piece) -> Bool {
  a.right() <= b.x or b.right() <= a.x or a.top() <= b.y or b.top() <= a.y
}

// Nothing sticks out of the carton, and no two pieces overlap.
pub spec fn is_sound(pieces: [Piece], carton: Carton) -> Bool {
  every i, piece in pieces {
    piece.is_inside(carton) and every earlier in 0..i { are_apart(pieces[earlier], piece) }
  }
}
