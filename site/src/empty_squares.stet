// A proof that subtracting areas gives the same answer as going through a carton and counting its
// empty squares. Nothing here is built into the page.
import ./cartons { Carton }
import ./layout { Piece, are_apart, is_sound }

pub spec fn count_empty(pieces: [Piece], width: Int, height: Int) -> Int {
  claim result >= 0
  claim if pieces.is_empty() and width >= 0 and height >= 0 { result == width * height }

  if height <= 0 { return 0 }
  count_empty(pieces, width, height - 1) + count_empty_in_row(pieces, width, height - 1)
}

spec fn count_empty_in_row(pieces: [Piece], width: Int, y: Int) -> Int {
  claim result >= 0
  claim if pieces.is_empty() and width >= 0 { result == width }

  if width <= 0 { return 0 }
  count_empty_in_row(pieces, width - 1, y)
    + (if is_empty_square(pieces, width - 1, y) { 1 } else { 0 })
}

spec fn is_empty_square(pieces: [Piece], x: Int, y: Int) -> Bool {
  pieces.count(piece => piece.covers(x, y)) == 0
}

pub proof fn each_piece_takes_its_area(pieces: [Piece], carton: Carton) {
  require is_sound(pieces, carton)
  claim count_empty(pieces, carton.width, carton.height)
    == carton.area() - pieces.sum(piece => piece.item.area())

  if pieces.size > 0 {
    others = pieces[..pieces.size - 1]
    last = pieces[pieces.size - 1]
    each_piece_takes_its_area(others, carton)
    piece_takes_its_rows(others, last, carton.width, carton.height)
  }
}

proof fn piece_takes_its_rows(others: [Piece], piece: Piece, width: Int, height: Int) {
  require every other in others { are_apart(other, piece) }
  require piece.right() <= width
  claim count_empty(others + [piece], width, height)
    == count_empty(others, width, height)
      - piece.width() * max(0, min(height, piece.top()) - piece.y)

  if height > 0 {
    piece_takes_its_rows(others, piece, width, height - 1)
    piece_takes_its_squares(others, piece, width, height - 1)
  }
}

proof fn piece_takes_its_squares(others: [Piece], piece: Piece, width: Int, y: Int) {
  require every other in others { are_apart(other, piece) }

  spec taken = if piece.y <= y < piece.top() {
    max(0, min(width, piece.right()) - piece.x)
  } else {
    0
  }

  claim count_empty_in_row(others + [piece], width, y)
    == count_empty_in_row(others, width, y) - taken

  if width > 0 { piece_takes_its_squares(others, piece, width - 1, y) }
}
