import ./goods { numbered }
import ./orders { OrderNumber }
import ./shift { Shift }

test "the best possible passes up a perfect box if that would strand the next item" {
  parcels = best_parcels(numbered([:duck, :sardines, :plunger]), :usual)
  expect parcels.map(parcel => parcel.air()) == [2]
}

test "of two ways with no air, the best possible is the one with fewer boxes" {
  expect best_parcels(numbered([:toaster, :gnome]), :usual).size == 1
}

test "an empty order needs no parcels" { expect best_parcels([], :usual).is_empty() }

// Plays the order, and seals after each item whose bit is set.
fn air_when_played(order: [Item], shelf: Shelf, presses: Int) -> Int {
  var played = Shift(order, shelf)
  for turn in 0..order.size {
    played.receive()
    if (presses >> turn) % 2 == 1 { played.seal() }
  }

  played.seal()
  total_air(played.sealed)
}

test "the best possible matches the best of all the ways to play nine items" (
  number: OrderNumber,
  shelf: Shelf,
) {
  order = orders.items_for(number)[..9]
  totals = List.filled_by(256, presses => air_when_played(order, shelf, presses))
  expect totals.min() == total_air(best_parcels(order, shelf))
}

test "the best possible will use all eight lines of the slip" {
  order = numbered([:die, :battery, :die, :battery, :sardines, :sardines, :sardines, :plunger])
  expect best_parcels(order, :usual).map(parcel => parcel.air()) == [0]
}

test "a player who seals in the same places ships the very same boxes" (
  number: OrderNumber,
  shelf: Shelf,
) {
  order = orders.items_for(number)
  best = best_parcels(order, shelf)
  var played = Shift(order, shelf)
  for parcel in best {
    for _ in parcel.items { played.receive() }
    played.seal()
  }

  expect played.is_over() and played.sealed == best
}
