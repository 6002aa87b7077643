// The packer searches inside a frame, so these put a limit on his work.
import sim
import tasks

import ./cartons { Shelf }
import ./goods { Good, Item, numbered }
import ./hindsight { best_parcels }
import ./orders { OrderNumber }
import ./parcel { max_items, pack }

// In a test, a limit on CPU time counts the units of work that `stet eval --cost` prints, a million
// to the millisecond, so it's the same on any machine. The worst box takes about 55 million, which
// were 5 real milliseconds as JavaScript.
const per_box = tasks.Limits { cpu: :total(75ms) }

// The best possible is worked out once, at the delivery. That takes about 20 million for most
// orders.
const per_order = tasks.Limits { cpu: :total(1s) }

fn area(good: Good) -> Int { good.width * good.height }
fn are_alike(a: Good, b: Good) -> Bool { a.width == b.width and a.height == b.height }

// The search only sees a good's width and height, so the first of each shape stands for the others.
// Each comes with the number that an order has of that shape.
fn stock() -> List<(Good, Int)> {
  order = orders.items_for(1)
  Good.all
    .filter(good => Good.all.first_where(other => are_alike(other, good)) == good)
    .map(good => (good, order.count(item => are_alike(item.good, good))))
}

fn expect_packed(box: [Good], shelf: Shelf) {
  items = numbered(box)
  is_packed = tasks.isolated(
    limits: per_box,
    () => pack(items, shelf) is not none,
  ) catch tasks.StopReport(_) {
    panic("too much work for {box.map(good => good.name).join(" ")}")
  }

  if not is_packed {
    panic("no carton for {box.map(good => good.name).join(" ")}")
  }
}

// Packs this box, and each that begins with it. He sorts a box by area, so those that are in that
// order, with their ties in every order, cover all the others. Returns how many there were.
fn pack_all_from(edit box: List<Good>, stock: [(Good, Int)], shelf: Shelf) -> Int {
  expect_packed(box, shelf)
  if box.size == max_items { return 1 }

  var count = 1
  for (good, most) in stock {
    if area(good) > area(box[box.size - 1]) or box.count(other => other == good) == most {
      continue
    }

    box.push(good)
    count += pack_all_from(edit box, stock, shelf)
    _ = box.pop()
  }

  count
}

test "every box that any order can bring is packed from every shelf, with limited work" {
  set_time_limit(10m)
  sim.allow_panics(1)  // So that a box that's too slow gets named.
  shelf = each(Shelf.all)
  var count = 0
  for (good, _) in stock() {
    var box: List<Good> = [good]
    count += pack_all_from(edit box, stock(), shelf)
  }

  // The number of such boxes was worked out separately, by counting.
  expect count == 434_440
}

fn is_quick_to_review(order: [Item], shelf: Shelf) -> Bool {
  tasks.isolated(limits: per_order, () => not best_parcels(order, shelf).is_empty())
}

test "working out the best possible takes limited work" (number: OrderNumber, shelf: Shelf) {
  expect is_quick_to_review(orders.items_for(number), shelf)
}

test "the best possible takes limited work, even if the slowest goods to pack all come together" {
  var goods: List<Good> = [
    :gnome, :toaster, :plunger, :banana, :banana, :lava_lamp, :gnome, :toaster, :plunger,
    :lava_lamp, :duck, :duck, :clock, :clock, :doughnut, :doughnut,
  ]
  for good in Good.all {
    if not goods.has(good) { goods.extend([good, good]) }
  }

  expect goods.size == 36 and is_quick_to_review(numbered(goods), each(Shelf.all))
}
