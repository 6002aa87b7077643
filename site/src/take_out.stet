// How the packer divides a Behemoth, when he's asked to take out the item that called for it.
import ./cartons { Shelf }
import ./goods { Item }
import ./parcel { Parcel, pack }

fn needs_behemoth(items: [Item], shelf: Shelf) -> Bool { pack(items, shelf)?.carton == :behemoth }

// This item would turn the parcel from a smaller carton into a Behemoth.
pub fn calls_for_behemoth(item: Item, parcel: Parcel) -> Bool {
  parcel.carton != :behemoth and needs_behemoth(parcel.items + [item], parcel.shelf)
}

// Returns the parcel that he had before that item came, and one that starts with it. Any items that
// came after it stay behind it, or they'd be shipped out of their order of arrival.
pub fn divide(behemoth: Parcel) -> (Parcel, Parcel) {
  require behemoth.carton == :behemoth

  (items, shelf) = (behemoth.items, behemoth.shelf)
  var culprit = 1
  while culprit < items.size - 1 and not needs_behemoth(items[..culprit + 1], shelf) {
    culprit += 1
  }

  before = pack(items[..culprit], shelf) else panic("a part of a parcel can travel")
  rest = pack(items[culprit..], shelf) else panic("no good needs the Behemoth by itself")
  (before, rest)
}
