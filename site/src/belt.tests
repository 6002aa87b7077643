import ./goods { numbered }
import ./orders

fn two_items() -> Belt { Belt(Shift(numbered([:duck, :sardines]), :usual), :weekday) }

test "the gaps shrink, and the last parcel is shown for one more before it's sealed" {
  var belt = two_items()
  belt.advance(3299)
  expect belt.shift.coming.size == 2
  belt.advance(1)
  expect belt.shift.coming.size == 1

  belt.advance(1200)
  expect belt.distance() == 1.5 and belt.speed() == 1.375
  belt.advance(1200)
  expect belt.shift.coming.is_empty()

  belt.advance(1499)
  expect not belt.shift.is_over()
  belt.advance(1)
  expect belt.shift.is_over()
}

test "a very long frame brings just one item" {
  var belt = two_items()
  belt.advance(60_000)
  expect belt.distance() == 1.0
}

test "hurrying lasts for one item, however often it's asked for" {
  var belt = two_items()
  belt.hurry()
  belt.hurry()
  belt.advance(275)
  expect belt.distance() == 1.0
  belt.advance(600)
  expect belt.distance() == 1.25
}

test "the belt speeds up with every item, at every pace" {
  for pace in Pace.all {
    var belt = Belt(Shift(orders.items_for(1), :usual), pace)
    while not belt.shift.coming.is_empty() {
      before = belt.speed()
      belt.advance(5000)
      expect belt.speed() > before
    }
  }
}
