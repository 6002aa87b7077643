import ./goods { Good, numbered }

fn fits(goods: [Good], carton: Carton) -> Bool { arrange(numbered(goods), carton) is not none }

test "the largest item goes in the corner, whenever it arrived" {
  pieces = arrange(numbered([:battery, :duck]), :tiddler) else panic("they fit")
  expect pieces.map(piece => (piece.item.good, piece.x, piece.y))
    == [(:duck, 0, 0), (:battery, 2, 0)]
}

test "an item is laid on its side if it won't stand" {
  pieces = arrange(numbered([:gnome]), :tiddler) else panic("it fits")
  expect pieces.map(piece => (piece.is_turned, piece.width(), piece.height())) == [(true, 3, 2)]
}

test "having enough squares isn't enough" {
  expect not fits([:baguette], :shoebox)
  expect not fits([:dartboard], :plank)
  expect not fits([:dartboard, :dartboard], :hatbox)
}

test "the packer finds the pinwheel that leaves the middle square for a battery" {
  pieces = arrange(numbered([:toaster, :gnome, :battery, :toaster, :gnome]), :hatbox)
    else panic("they fit")
  expect pieces.any(piece => piece.item.good == :battery and piece.covers(2, 2))
}

// A slow model that works another way. It takes the first square that's undecided, and either puts
// the corner of some good on it or leaves it empty, while there are squares to spare.
fn can_fill(goods: [Good], carton: Carton, taken: Set<(Int, Int)>, spare: Int) -> Bool {
  if goods.is_empty() { return true }
  if spare < 0 { return false }

  var at = 0
  while taken.has((at % carton.width, at / carton.width)) { at += 1 }
  (x, y) = (at % carton.width, at / carton.width)

  // A shape that's been tried on this square would only fail again.
  var tried = Set<(Int, Int)>()
  for i, good in goods {
    for (width, height) in [(good.width, good.height), (good.height, good.width)] {
      if tried.has((width, height)) { continue }
      tried.add((width, height))
      if x + width > carton.width or y + height > carton.height { continue }
      filled = with_block(taken, x, y, width, height) else continue
      if can_fill(goods[..i] + goods[i + 1..], carton, filled, spare) { return true }
    }
  }

  skipped = with_block(taken, x, y, 1, 1) else panic("that square is free")
  can_fill(goods, carton, skipped, spare - 1)
}

fn with_block(
  take taken: Set<(Int, Int)>,
  x: Int,
  y: Int,
  width: Int,
  height: Int,
) -> Set<(Int, Int)>? {
  for column in x..x + width {
    for row in y..y + height {
      if taken.has((column, row)) { return none }
      taken.add((column, row))
    }
  }

  taken
}

test "the packer finds a layout just when the slow model says that there is one" (
  offered: [Good; 8],
) {
  for carton in Carton.all.filter(carton => carton != :behemoth) {
    // Goods that have too many squares are passed over, so that the carton ends up nearly full.
    var goods = List<Good>(), spare = carton.width * carton.height
    for good in offered {
      if good.width * good.height > spare {
        expect not fits(goods + [good], carton)
        continue
      }

      goods.push(good)
      spare -= good.width * good.height
      expect fits(goods, carton) == can_fill(goods, carton, Set(), spare)
    }
  }
}

test "the packer and the slow model agree that a Hatbox won't take five goods of 2×2" {
  goods: List<Good> = [:clock, :clock, :die, :duck, :duck, :die, :battery, :doughnut]
  expect not fits(goods, :hatbox) and not can_fill(goods, :hatbox, Set(), 2)
}

test "the packer and the slow model agree on the Behemoth, even when it has no square to spare" {
  largest: List<Good> = [
    :television, :television, :trumpet, :trumpet, :dartboard, :dartboard, :boombox, :boombox,
  ]

  expect fits(largest, :behemoth) and can_fill(largest, :behemoth, Set(), 10)

  exact = List.filled(4, Good.television) + [:dartboard, :dartboard, :toaster, :boombox, :boombox]
  expect fits(exact, :behemoth) and can_fill(exact, :behemoth, Set(), 0)
  expect not fits(exact + [:die], :behemoth)
}
