// What a player who could see the whole belt would have shipped, with the same packer.
import ./goods { Item }
import ./parcel { Parcel, max_items, pack, total_air }
import ./shift { items_of }

// The parcels with the least air, and of those the fewest.
pub fn best_parcels(order: [Item]) -> List<Parcel> {
  claim items_of(result) == order

  // plans[n] is the best way to ship the first n items.
  var plans: List<List<Parcel>> = [[]]
  for count in 1..=order.size {
    invariant plans.size == count

    plans.push(next_plan(order, plans))
  }

  plans[order.size]
}

// Tries each parcel that could come last, after the best plan for the items before it.
fn next_plan(order: [Item], plans: [List<Parcel>]) -> List<Parcel> {
  proved require plans.size <= order.size
  proved require every n, plan in plans { items_of(plan) == order[..n] }
  claim items_of(result) == order[..plans.size]

  var choices = List<List<Parcel>>()
  for first in max(0, plans.size - max_items)..plans.size {
    invariant every plan in choices { items_of(plan) == order[..plans.size] }

    if pack(order[first..plans.size]) is some(last) { choices.push(plans[first] + [last]) }
  }

  choices.min_by(plan => (total_air(plan), plan.size)) else panic("any good can travel alone")
}
