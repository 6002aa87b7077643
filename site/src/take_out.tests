// The rule of "Take it out", on a belt with no page. Its button is in views/take_out_button.tests.
import ./belt { Belt }
import ./goods { Good }
import ./orders { OrderNumber }
import ./shift { Shift }

// No gap is longer than this.
const whole_gap_ms = 5000

fn order_one_after(arrived: Int) -> Belt {
  var belt = Belt(Shift(orders.items_for(1), :usual), :weekday)
  for _ in 0..arrived { belt.advance(whole_gap_ms) }
  belt
}

fn goods_on_bench(belt: Belt) -> List<Good> {
  belt.shift.open?.items.map(item => item.good) else []
}

test "the television comes out, and the Hatbox that he had before it is sealed" {
  var belt = order_one_after(6)
  belt.take_out()
  expect belt.shift.sealed.last() == order_one_after(5).shift.open
  expect belt.shift.sealed.map(parcel => (parcel.carton.label, parcel.air())) == [("Hatbox", 2)]
  expect goods_on_bench(belt) == [:television] and belt.shift.open?.carton == :shoebox
  expect belt.shift.coming.size == 30 and belt.has_taken_out
}

test "the items that came after the television come out with it, and stay behind it" {
  var belt = order_one_after(8)
  belt.take_out()
  expect belt.shift.box_sizes() == [5]
  expect goods_on_bench(belt) == [:television, :sunglasses, :lava_lamp]
}

test "with no Behemoth open, \"Take it out\" changes nothing and isn't spent" {
  // The ninth item makes the packer seal the Behemoth.
  arrived = each(0, 1, 5, 9)
  var belt = order_one_after(arrived)
  belt.take_out()
  expect belt == order_one_after(arrived) and not belt.can_take_out()
}

test "after \"Take it out\", the next item comes when it would have, hurried or not" {
  var left_in = order_one_after(6)
  left_in.advance(1000)
  if each(false, true) { left_in.hurry() }
  var taken_out = copy left_in
  taken_out.take_out()
  for _ in 0..60 {
    expect taken_out.distance() == left_in.distance()
    taken_out.advance(100)
    left_in.advance(100)
  }
}

type Press = nothing | seal | take_out

// The model remembers what was on the bench before the Behemoth, where the code works it out again.
test "in any play, \"Take it out\" works once, and seals the last box that wasn't a Behemoth" (
  number: OrderNumber,
  shelf: Shelf,
  presses: [Press; 36],
) {
  var belt = Belt(Shift(orders.items_for(number), shelf), :weekday)
  var last_small: Parcel? = none
  var is_spent = false
  for press in presses {
    belt.advance(whole_gap_ms)
    before = copy belt
    shown = before.shift.open else panic("an item has just arrived")
    if shown.carton != :behemoth { last_small = shown }
    if press == :seal { belt.seal() }
    if press != :take_out { continue }

    belt.take_out()
    if is_spent or shown.carton != :behemoth {
      expect belt == before
      continue
    }

    is_spent = true
    small = last_small else panic("every box starts small")
    expect belt.shift.sealed == before.shift.sealed + [small]
    expect belt.shift.open == pack(shown.items[small.items.size..], shelf)
  }

  belt.advance(whole_gap_ms)
  expect belt.shift.sealed.flat_map(parcel => parcel.items) == orders.items_for(number)
}
