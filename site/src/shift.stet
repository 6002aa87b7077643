// One order's way from the belt into sealed parcels. It knows nothing about time.
import ./cartons { Shelf }
import ./goods { Item }
import ./parcel { Parcel, any_good_can_travel_alone, can_travel, pack }
import ./take_out { calls_for_behemoth, divide, is_division, needs_behemoth }

pub type Shift {
  pub readonly order: List<Item>,
  pub readonly shelf: Shelf,
  pub readonly sealed: List<Parcel> = [],
  pub readonly open: Parcel? = none,
  pub readonly coming: List<Item>,
}
  // Every item is in exactly one place, and they stay in their order of arrival.
  claim items_of(@sealed) + items_in(@open) + @coming == @order
  // Each parcel is packed from this shelf. Its layout follows from that and its items, so the same
  // items can be packed again to get it back.
  claim every parcel in @sealed { pack(parcel.items, @shelf) == parcel }
  claim if @open is some(parcel) { pack(parcel.items, @shelf) == parcel }

pub spec fn items_of(parcels: [Parcel]) -> [Item] { parcels.flat_map(parcel => parcel.items) }

pub spec fn items_in(open: Parcel?) -> [Item] {
  if open is some(parcel) { parcel.items } else { [] }
}

pub fn Shift.new(order: [Item], shelf: Shelf) -> Shift {
  claim result.order == order and result.shelf == shelf and result.coming == order
  claim result.sealed.is_empty() and result.open is none

  Shift { order, shelf, coming: order }
}

// How many items are in each sealed parcel.
pub fn Shift.box_sizes(self) -> List<Int> { @sealed.map(parcel => parcel.items.size) }

pub fn Shift.items_on_bench(self) -> Int { @open?.items.size else 0 }

pub spec fn Shift.has_reached(
  self,
  order: [Item],
  shelf: Shelf,
  box_sizes: [Int],
  on_bench: Int,
) -> Bool {
  @order == order
    and @shelf == shelf
    and @box_sizes() == box_sizes
    and @items_on_bench() == on_bench
}

// The shift that has got this far through an order. It's none if no shift could have.
pub fn Shift.resume(order: [Item], shelf: Shelf, box_sizes: [Int], on_bench: Int) -> Shift? {
  claim if result is some(shift) { shift.has_reached(order, shelf, box_sizes, on_bench) }

  // Whatever has been played comes back just as it was.
  claim every played: Shift {
    if played.has_reached(order, shelf, box_sizes, on_bench) { result == played }
  }

  claim never panics except ["deep recursion"]

  var sealed = List<Parcel>(), coming = order
  for i, size in box_sizes {
    invariant items_of(sealed) + coming == order
    invariant sealed.map(parcel => parcel.items.size) == box_sizes[..i]
    invariant every parcel in sealed { pack(parcel.items, shelf) == parcel }
    invariant every played: Shift {
      if played.has_reached(order, shelf, box_sizes, on_bench) { played.sealed[..i] == sealed }
    }

    prove every played: Shift {
      if played.has_reached(order, shelf, box_sizes, on_bench) {
        pack_first(coming, size, shelf) == played.sealed[i]
      }
    } by {
      packed_from_what_was_coming(played, i, coming)
    }

    sealed.push(try pack_first(coming, size, shelf))
    coming = coming[size..]
  }

  if on_bench == 0 { return Shift { order, shelf, sealed, coming } }
  open = try pack_first(coming, on_bench, shelf)
  Shift { order, shelf, sealed, open, coming: coming[on_bench..] }
}

fn pack_first(items: [Item], count: Int, shelf: Shelf) -> Parcel? {
  if 0 <= count <= items.size { pack(items[..count], shelf) } else { none }
}

proof fn packed_from_what_was_coming(played: Shift, box: Int, coming: [Item]) {
  require 0 <= box < played.sealed.size, items_of(played.sealed[..box]) + coming == played.order
  claim pack_first(coming, played.sealed[box].items.size, played.shelf) == played.sealed[box]

  prove played.sealed == played.sealed[..box] + [played.sealed[box]] + played.sealed[box + 1..]
}

pub fn Shift.is_over(self) -> Bool {
  claim result == (items_of(@sealed) == @order)

  @coming.is_empty() and @open is none
}

// There's a next item, and the slip and some carton have room for it beside those on the bench.
pub spec fn Shift.can_next_join(self) -> Bool {
  not @coming.is_empty() and can_travel(items_in(@open) + [@coming[0]], @shelf)
}

// The open parcel as it would be with the next item. It's none if that item can't join it.
pub fn Shift.with_next(self) -> Parcel? {
  claim (result is not none) == @can_next_join()
  claim if result is some(joined) { joined.items == items_in(@open) + [@coming[0]] }

  next = try @coming.first()
  if @open is some(parcel) { pack(parcel.items + [next], @shelf) } else { pack([next], @shelf) }
}

// The next item reaches the packer. If it can't join the open parcel, he seals that himself.
pub fn Shift.receive(edit self) {
  require not @coming.is_empty()
  claim @order == old @order and @shelf == old @shelf
  claim @coming == (old @coming)[1..] and @open is not none
  claim if (old self).can_next_join() {
    @sealed == old @sealed and items_in(@open) == items_in(old @open) + [(old @coming)[0]]
  } else {
    (old @open) is some(shown)
      and @sealed == old @sealed + [shown]
      and items_in(@open) == [(old @coming)[0]]
  }

  // So the packer's hints come true.
  claim if (old self).with_next() is some(joined) { @open == joined }
  claim never panics except ["deep recursion"]

  proof any_good_can_travel_alone(@coming[0], @shelf)
  if @with_next() is some(joined) {
    @open = joined
  } else {
    @seal()
    @open = pack([@coming[0]], @shelf) else panic("any good can travel alone")
  }

  _ = @coming.remove(0)
}

// Seals the open parcel just as it's laid out. An empty carton is never shipped.
pub fn Shift.seal(edit self) {
  claim @order == old @order and @shelf == old @shelf
  claim @coming == old @coming and @open is none
  claim if (old @open) is some(shown) {
    @sealed == old @sealed + [shown]
  } else {
    @sealed == old @sealed
  }

  if @open.take() is some(parcel) { @sealed.push(parcel) }
}

pub spec fn Shift.is_after_take_out(self, earlier: Shift) -> Bool {
  @order == earlier.order
    and @shelf == earlier.shelf
    and @coming == earlier.coming
    and earlier.open is some(behemoth)
    and @sealed.last() is some(before)
    and @open is some(rest)
    and @sealed == earlier.sealed + [before]
    and is_division(behemoth, before, rest)
}

// Seals what was on the bench before the item that called for the Behemoth. That starts the next
// box.
pub fn Shift.take_out(edit self) {
  require @open?.carton == :behemoth
  claim @is_after_take_out(old self)

  (before, rest) = divide(@open else panic("a Behemoth is open"))
  @sealed.push(before)
  @open = rest
}

// This parcel was sealed without the item that would have made it a Behemoth, and that has arrived.
spec fn Shift.stops_short(self, box: Int) -> Bool {
  0 <= box < @sealed.size
    and (@sealed.get(box + 1) else @open) is some(next)
    and calls_for_behemoth(next.items[0], @sealed[box])
}

pub spec fn Shift.has_stopped_short(self) -> Bool {
  any box in 0..@sealed.size { @stops_short(box) }
}

pub fn Shift.may_have_taken_out(self) -> Bool {
  claim result == @has_stopped_short()

  for box, parcel in @sealed {
    invariant every earlier in 0..box { not @stops_short(earlier) }

    next = @sealed.get(box + 1) else @open else return false
    if parcel.carton != :behemoth and needs_behemoth(parcel.items + [next.items[0]], @shelf) {
      return true
    }
  }

  false
}
