import ./goods { Good, numbered }
import ./orders { OrderNumber }

fn sealed_goods(shift: Shift) -> List<List<Good>> {
  shift.sealed.map(parcel => parcel.items.map(item => item.good))
}

test "a press seals the box, and the next item starts another" {
  var shift = Shift(numbered([:duck, :sardines, :banana]), :usual)
  shift.receive()
  shift.receive()
  shift.seal()
  shift.receive()
  expect sealed_goods(shift) == [[:duck, :sardines]] and not shift.is_over()
  shift.seal()
  expect sealed_goods(shift) == [[:duck, :sardines], [:banana]] and shift.is_over()
}

test "a press with nothing to seal does nothing" {
  var shift = Shift(numbered([:duck, :die]), :usual)
  shift.seal()
  shift.receive()
  shift.seal()
  shift.seal()
  expect sealed_goods(shift) == [[:duck]]
}

test "a ninth item makes the packer seal the first eight" {
  var shift = Shift(numbered([Good.die; 9]), :usual)
  for _ in 0..8 { shift.receive() }
  expect shift.sealed.is_empty() and shift.with_next() is none
  shift.receive()
  expect shift.sealed.map(parcel => parcel.items.size) == [8]
  expect shift.open?.items == [Item { number: 8, good: :die }]
}

test "every item is shipped, whenever the player presses" (
  number: OrderNumber,
  presses: [Bool; 36],
) {
  var shift = Shift(orders.items_for(number), :usual)
  for is_pressed in presses {
    shift.receive()
    if is_pressed { shift.seal() }
  }

  shift.seal()
  expect shift.is_over()
  expect shift.sealed.flat_map(parcel => parcel.items) == orders.items_for(number)
}

type ItemCount = Int where 0 <= it <= 36

test "a shift resumes just as it was, at any moment of any play" (
  number: OrderNumber,
  presses: [Bool; 36],
  arrived: ItemCount,
) {
  var shift = Shift(orders.items_for(number), :usual)
  for is_pressed in presses[..arrived] {
    shift.receive()
    if is_pressed { shift.seal() }
  }

  expect Shift.resume(shift.order, :usual, shift.box_sizes(), shift.items_on_bench()) == shift
}

test "a shift that no play could give isn't resumed" {
  order = orders.items_for(1)
  expect Shift.resume(order, :usual, [8, 8, 8, 8], 4) is not none
  expect Shift.resume(order, :usual, [8, 8, 8, 8], 5) is none
  expect Shift.resume(order, :usual, [8, 8, 8, 8, 5], 0) is none
  for size in [-1, 9, 37, Int.max_value()] {
    expect Shift.resume(order, :usual, [size], 0) is none
      and Shift.resume(order, :usual, [1], size) is none
  }

  expect Shift.resume(order, :usual, [5, 0, 1], 0) is none
}
