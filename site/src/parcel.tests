import ./goods { Good, numbered }

fn carton_and_air(goods: [Good], shelf: Shelf = :usual) -> (Carton, Int)? {
  parcel = try pack(numbered(goods), shelf)
  (parcel.carton, parcel.air())
}

test "one more item may fill the gaps" {
  expect carton_and_air([:battery]) == some((Carton.tiddler, 5))
  expect carton_and_air([:duck]) == some((Carton.tiddler, 2))
  expect carton_and_air([:duck, :sardines]) == some((Carton.tiddler, 0))
}

test "the shape of the goods decides the carton, as well as their size" {
  expect carton_and_air([:plunger]) == some((Carton.shoebox, 8))
  expect carton_and_air([:baguette]) == some((Carton.plank, 9))
  expect carton_and_air([:baguette, :dartboard]) == some((Carton.hatbox, 11))
  expect carton_and_air([:television, :dartboard]) == some((Carton.behemoth, 67))
}

test "the packer uses the cartons on the shelf, and no others" {
  three: List<Good> = [:hot_sauce, :banana, :dartboard]
  expect carton_and_air(three) == some((Carton.hatbox, 11))
  expect carton_and_air(three, shelf: :tuesday) == some((Carton.drawer, 4))
  expect carton_and_air(three, shelf: :wednesday) == some((Carton.pizza_box, 2))
  expect carton_and_air([:die], shelf: :thursday) == some((Carton.cube, 8))
  expect carton_and_air([:trumpet, :trumpet], shelf: :thursday) == some((Carton.hatbox, 5))
  expect carton_and_air([:trumpet, :trumpet], shelf: :friday) == some((Carton.sleeve, 0))
  expect carton_and_air([:trumpet, :dartboard], shelf: :friday) == some((Carton.behemoth, 69))
}

test "a parcel has from one to eight items" {
  expect carton_and_air([]) is none
  expect carton_and_air([Good.battery; 8]) == some((Carton.shoebox, 4))
  expect carton_and_air([Good.battery; 9]) is none
}

test "even the Behemoth has its limits" { expect carton_and_air([Good.television; 8]) is none }

test "any good can travel alone" {
  shelf = each(Shelf.all)
  for good in Good.all { expect carton_and_air([good], shelf: shelf) is not none }
}

test "the air is the number of squares that nothing covers" (goods: [Good; 5]) {
  for count in 1..=goods.size {
    parcel = pack(numbered(goods[..count]), :usual) else panic("the Behemoth holds any five goods")
    var empty = 0
    for x in 0..parcel.carton.width {
      for y in 0..parcel.carton.height {
        if not parcel.pieces.any(piece => piece.covers(x, y)) { empty += 1 }
      }
    }

    expect parcel.air() == empty
  }
}
