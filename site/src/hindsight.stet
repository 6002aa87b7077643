// What a player who could see the whole belt would have shipped, with the same packer and shelf.
import ./cartons { Shelf }
import ./goods { Item }
import ./layout { can_hold }
import ./parcel { Parcel, any_good_can_travel_alone, can_travel, max_items, pack, total_air }
import ./shift { Shift, items_of }

// The parcels with the least air, and of those the fewest.
pub fn best_parcels(order: [Item], shelf: Shelf) -> List<Parcel> {
  claim is_best(result, order, shelf)
  claim never panics except ["deep recursion"]
  claim terminates

  // plans[n] is the best way to ship the first n items.
  var plans: List<List<Parcel>> = [[]]
  for count in 1..=order.size {
    invariant plans.size == count

    plans.push(next_plan(order, shelf, plans))
  }

  plans[order.size]
}

// Some way of sealing the order has this much air, and none has less.
pub spec fn is_least_air(air: Int, order: [Item], shelf: Shelf) -> Bool {
  opaque

  any plan: List<Parcel> { is_best(plan, order, shelf) and air_in(plan) == air }
}

pub fn least_air(order: [Item], shelf: Shelf) -> Int {
  claim is_least_air(result, order, shelf)

  total_air(best_parcels(order, shelf))
}

pub proof fn there_is_one_least_air(one: Int, other: Int, order: [Item], shelf: Shelf) {
  require is_least_air(one, order, shelf), is_least_air(other, order, shelf)
  claim one == other
}

// So the review is never of a negative amount of air, however the player pressed.
pub proof fn no_player_does_better(played: Shift) {
  claim if played.is_over() {
    total_air(best_parcels(played.order, played.shelf)) <= total_air(played.sealed)
  }
}

// Tries each parcel that could come last, after the best plan for the items before it.
fn next_plan(order: [Item], shelf: Shelf, plans: [List<Parcel>]) -> List<Parcel> {
  proved require 1 <= plans.size <= order.size
  proved require every n, plan in plans { is_best(plan, order[..n], shelf) }
  claim is_best(result, order[..plans.size], shelf)

  proof any_good_can_travel_alone(order[plans.size - 1], shelf)
  prove can_travel(order[plans.size - 1..plans.size], shelf)

  var choices = List<List<Parcel>>()
  for first in max(0, plans.size - max_items)..plans.size {
    invariant first < plans.size or not choices.is_empty()
    invariant every plan in choices { ships(plan, order[..plans.size], shelf) }
    invariant every other: List<Parcel> {
      if ships(other, order[..plans.size], shelf)
          and other.last() is some(end)
          and plans.size - end.items.size < first {
        any plan in choices { is_as_good(plan, other) }
      }
    }

    prove every other: List<Parcel> {
      if ships(other, order[..plans.size], shelf)
          and other.last() is some(end)
          and plans.size - end.items.size == first {
        can_travel(order[first..plans.size], shelf)
      }
    } by {
      last_parcel_can_travel(other, order[..plans.size], shelf, first)
    }

    if pack(order[first..plans.size], shelf) is some(last) {
      prove every other: List<Parcel> {
        if ships(other, order[..plans.size], shelf)
            and other.last() is some(end)
            and plans.size - end.items.size == first {
          is_as_good(plans[first] + [last], other)
        }
      } by {
        best_then_last(plans[first], last, other, order[..plans.size], first)
      }

      choices.push(plans[first] + [last])
    }
  }

  choices.min_by(plan => (total_air(plan), plan.size)) else panic("any good can travel alone")
}

spec fn air_in(parcels: [Parcel]) -> Int { parcels.sum(parcel => parcel.air()) }

spec fn is_as_good(plan: [Parcel], other: [Parcel]) -> Bool {
  air_in(plan) < air_in(other) or (air_in(plan) == air_in(other) and plan.size <= other.size)
}

// The plan has just these items, in this order, in cartons from this shelf.
spec fn ships(plan: [Parcel], items: [Item], shelf: Shelf) -> Bool {
  items_of(plan) == items and every parcel in plan { parcel.shelf == shelf }
}

// No other way to ship the same items in the same order has less air, or as little in fewer boxes.
spec fn is_best(plan: [Parcel], items: [Item], shelf: Shelf) -> Bool {
  ships(plan, items, shelf) and every other: List<Parcel> {
    if ships(other, items, shelf) { is_as_good(plan, other) }
  }
}

proof fn last_parcel_can_travel(plan: List<Parcel>, items: [Item], shelf: Shelf, first: Int) {
  require ships(plan, items, shelf), plan.size > 0
  require first == items.size - plan[plan.size - 1].items.size
  claim first >= 0 and can_travel(items[first..], shelf)

  end = plan[plan.size - 1]
  prove end.items == items[first..]
}

proof fn same_items_same_air(one: Parcel, other: Parcel) {
  require one.items == other.items, one.shelf == other.shelf
  claim one.air() == other.air()

  prove can_hold(one.carton, one.items) and can_hold(other.carton, other.items)

  permutation_sum(one.pieces.map(piece => piece.item), one.items, item => item.area())
  permutation_sum(other.pieces.map(piece => piece.item), other.items, item => item.area())
}

// A plan that ends with the same items as `last` can't have shipped the earlier ones any better.
proof fn best_then_last(
  best: [Parcel],
  last: Parcel,
  other: List<Parcel>,
  items: [Item],
  first: Int,
) {
  require 0 <= first <= items.size
  require is_best(best, items[..first], last.shelf), last.items == items[first..]
  require ships(other, items, last.shelf),
    other.size > 0,
    other[other.size - 1].items.size == last.items.size
  claim is_as_good(best + [last], other)

  start = other[..other.size - 1]
  end = other[other.size - 1]
  prove items_of(start) == items[..first]  // So `best` is as good as `start`.
  prove end.items == last.items            // So the two last boxes have the same air.
  same_items_same_air(last, end)
}
