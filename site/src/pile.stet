// How the courier stacks the parcels. x counts squares from the middle of the pile, and y from the
// ground.
import ./parcel { Parcel }

pub data Stacked { parcel: Parcel, x: Int, y: Int }

pub fn Stacked.right(self) -> Int { @x + @parcel.carton.width }
pub fn Stacked.top(self) -> Int { @y + @parcel.carton.height }

// The box has some part over the stretch of ground that starts at x.
spec fn is_in_line(box: Stacked, x: Int, width: Int) -> Bool {
  box.x < x + width and x < box.x + box.parcel.carton.width
}

// Neither of the two boxes is in the other's way.
spec fn are_clear(a: Stacked, b: Stacked) -> Bool {
  not is_in_line(a, b.x, b.parcel.carton.width)
    or a.y + a.parcel.carton.height <= b.y
    or b.y + b.parcel.carton.height <= a.y
}

spec fn rests_on(upper: Stacked, lower: Stacked) -> Bool {
  is_in_line(lower, upper.x, upper.parcel.carton.width)
    and upper.y == lower.y + lower.parcel.carton.height
}

// The largest go down first. Each is put as low and as near the middle as it will balance.
pub fn stack(parcels: [Parcel]) -> List<Stacked> {
  claim is_permutation(result.map(box => box.parcel), parcels)
  claim every i, box in result {
    every earlier in 0..i { are_clear(result[earlier], box) }
  }

  claim every i, box in result {
    box.y == 0 or any earlier in 0..i { rests_on(box, result[earlier]) }
  }

  var pile = List<Stacked>()
  largest_first = parcels.sorted_by(parcel => -parcel.carton.area())
  for done, parcel in largest_first {
    invariant pile.map(box => box.parcel) == largest_first[..done]

    (x, y) = best_spot(pile, parcel.carton.width)
    pile.push(Stacked { parcel, x, y })
  }

  pile
}

fn best_spot(pile: [Stacked], width: Int) -> (Int, Int) {
  claim is_resting_place(pile, result.0, result.1, width)

  (left, right) = extent(pile)
  var spots = List<(Int, Int)>()
  for x in left - width..=right {
    invariant every spot in spots { is_resting_place(pile, spot.0, spot.1, width) }

    if resting_height(pile, x, width) is some(y) { spots.push((x, y)) }
  }

  spots.min_by(((x, y)) => (2 * x + width).abs() + 2 * y)
    else panic("there's always ground beside the pile")
}

// Where a box comes to rest if it's lowered at x. It's none if the box would tip off.
fn resting_height(pile: [Stacked], x: Int, width: Int) -> Int? {
  claim if result is some(y) { is_resting_place(pile, x, y, width) }

  below = pile.filter(other => other.x < x + width and x < other.right())
  y = below.map(other => other.top()).max() else return 0

  // Lengths are doubled here, so that the box's middle is a whole number.
  middle = 2 * x + width
  is_held_on_left = below.any(other => other.top() == y and 2 * other.x < middle)
  is_held_on_right = below.any(other => other.top() == y and 2 * other.right() > middle)
  if is_held_on_left and is_held_on_right { y } else { none }
}

// The pile's left and right edges.
pub fn extent(pile: [Stacked]) -> (Int, Int) {
  (pile.map(stacked => stacked.x).min() else 0, pile.map(stacked => stacked.right()).max() else 0)
}

// A box there is above all that's in line with it, and touches the ground or one of those.
spec fn is_resting_place(pile: [Stacked], x: Int, y: Int, width: Int) -> Bool {
  is_clear = every other in pile {
    if is_in_line(other, x, width) { other.y + other.parcel.carton.height <= y }
  }

  is_held = y == 0 or any other in pile {
    is_in_line(other, x, width) and other.y + other.parcel.carton.height == y
  }

  is_clear and is_held
}
