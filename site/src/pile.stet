// How the courier stacks the parcels. x counts squares from the middle of the pile, and y from the
// ground.
import ./parcel { Parcel }

pub data Stacked { parcel: Parcel, x: Int, y: Int }

pub fn Stacked.right(self) -> Int { @x + @parcel.carton.width }
pub fn Stacked.top(self) -> Int { @y + @parcel.carton.height }

// The largest go down first. Each is put as low and as near the middle as it will balance.
pub fn stack(parcels: [Parcel]) -> List<Stacked> {
  var pile = List<Stacked>()
  for parcel in parcels.sorted_by(parcel => -parcel.carton.area()) {
    (x, y) = best_spot(pile, parcel.carton.width)
    pile.push(Stacked { parcel, x, y })
  }

  pile
}

fn best_spot(pile: [Stacked], width: Int) -> (Int, Int) {
  (left, right) = extent(pile)
  var spots = List<(Int, Int)>()
  for x in left - width..=right {
    if resting_height(pile, x, width) is some(y) { spots.push((x, y)) }
  }

  spots.min_by(((x, y)) => (2 * x + width).abs() + 2 * y)
    else panic("there's always ground beside the pile")
}

// Where a box comes to rest if it's lowered at x. It's none if the box would tip off.
fn resting_height(pile: [Stacked], x: Int, width: Int) -> Int? {
  below = pile.filter(other => other.x < x + width and x < other.right())
  y = below.map(other => other.top()).max() else return 0

  // Lengths are doubled here, so that the box's middle is a whole number.
  middle = 2 * x + width
  is_held_on_left = below.any(other => other.top() == y and 2 * other.x < middle)
  is_held_on_right = below.any(other => other.top() == y and 2 * other.right() > middle)
  if is_held_on_left and is_held_on_right { y } else { none }
}

// The pile's left and right edges.
pub fn extent(pile: [Stacked]) -> (Int, Int) {
  (pile.map(stacked => stacked.x).min() else 0, pile.map(stacked => stacked.right()).max() else 0)
}
