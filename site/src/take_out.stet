// How the packer divides a Behemoth, when he's asked to take out the item that called for it.
import ./cartons { Carton, Shelf }
import ./goods { Item }
import ./layout { Piece, can_hold, is_layout }
import ./parcel { Parcel, can_travel, pack }

// The items can travel together, but nobody could get them into any other carton from the shelf.
spec fn is_behemoth_load(items: [Item], shelf: Shelf) -> Bool {
  can_travel(items, shelf) and every carton in shelf.cartons {
    if can_hold(carton, items) { carton == :behemoth }
  }
}

pub fn needs_behemoth(items: [Item], shelf: Shelf) -> Bool {
  claim result == is_behemoth_load(items, shelf)

  pack(items, shelf)?.carton == :behemoth
}

// This item would turn the parcel from a smaller carton into a Behemoth.
pub spec fn calls_for_behemoth(item: Item, parcel: Parcel) -> Bool {
  parcel.carton != :behemoth and is_behemoth_load(parcel.items + [item], parcel.shelf)
}

// The items stay in their order, and are parted just before the first that needed the Behemoth.
pub spec fn is_division(behemoth: Parcel, before: Parcel, rest: Parcel) -> Bool {
  before.items + rest.items == behemoth.items
    and pack(before.items, behemoth.shelf) == before
    and pack(rest.items, behemoth.shelf) == rest
    and calls_for_behemoth(rest.items[0], before)
    and every count in 1..=before.items.size {
      not is_behemoth_load(behemoth.items[..count], behemoth.shelf)
    }
}

// Returns the parcel that he had before that item came, and one that starts with it. Any items that
// came after it stay behind it, or they'd be shipped out of their order of arrival.
pub fn divide(behemoth: Parcel) -> (Parcel, Parcel) {
  require behemoth.carton == :behemoth
  claim is_division(behemoth, result.0, result.1)
  claim never panics except ["deep recursion"]
  claim terminates

  (items, shelf) = (behemoth.items, behemoth.shelf)
  proof no_good_needs_it_alone(items[0], shelf)
  var culprit = 1
  while culprit < items.size - 1 and not needs_behemoth(items[..culprit + 1], shelf) {
    invariant 1 <= culprit < items.size
    invariant every count in 1..=culprit { not is_behemoth_load(items[..count], shelf) }

    culprit += 1
  }

  proof room_for_both_parts(items[..culprit], items[culprit..], :behemoth)
  before = pack(items[..culprit], shelf) else panic("a part of a parcel can travel")
  rest = pack(items[culprit..], shelf) else panic("so can the other part")
  (before, rest)
}

// The harm: the one chance ships a Behemoth anyway, or takes out an item that had room to stay.
pub proof fn no_chance_is_wasted(behemoth: Parcel, before: Parcel, rest: Parcel) {
  require is_division(behemoth, before, rest)
  claim before.carton.area() < Carton.behemoth.area()
  claim every carton in behemoth.shelf.cartons {
    if can_hold(carton, before.items + [rest.items[0]]) { carton == :behemoth }
  }
}

proof fn no_good_needs_it_alone(item: Item, shelf: Shelf) {
  claim not is_behemoth_load([item], shelf)

  piece = Piece { item, x: 0, y: 0, is_turned: item.good.height > item.good.width }
  prove is_layout([piece], [item], :hatbox) and is_layout([piece], [item], :drawer)
}

proof fn room_for_both_parts(front: [Item], back: [Item], carton: Carton) {
  require can_hold(carton, front + back)
  claim can_hold(carton, front) and can_hold(carton, back)

  prove every layout: List<Piece> {
    if is_layout(layout, front + back, carton) {
      can_hold(carton, front) and can_hold(carton, back)
    }
  } by {
    if is_layout(layout, front + back, carton) {
      // Lift out either part, and the other is still laid out.
      room_without(layout, front, back, carton)
      room_without(layout, back, front, carton)
    }
  }
}

// Lifting pieces out, one at a time, leaves a layout of those that stay.
proof fn room_without(layout: [Piece], lifted: [Item], staying: [Item], carton: Carton) {
  require is_layout(layout, lifted + staying, carton)
  decreases lifted.size
  claim can_hold(carton, staying)

  if lifted.size > 0 {
    if layout.find_where(piece => piece.item == lifted[0]) is some(at) {
      others = layout[..at] + layout[at + 1..]
      prove is_permutation(others.map(piece => piece.item), lifted[1..] + staying)
      room_without(others, lifted[1..], staying, carton)
    }
  }
}
