import ./goods { Good, numbered }
import ./parcel { pack }

fn packed(goods: [Good]) -> Parcel {
  pack(numbered(goods), :usual) else panic("any two goods fit")
}

test "a small box goes on top, even if it came first" {
  pile = stack([packed([:die]), packed([:baguette])])
  expect pile.map(stacked => (stacked.parcel.carton.name, stacked.y))
    == [("plank", 0), ("tiddler", 2)]
}

test "every parcel is in the pile, clear of the others and resting on something" (
  pairs: List<[Good; 2]>,
) {
  parcels = pairs.map(pair => packed(pair))
  pile = stack(parcels)
  expect pile.size == parcels.size
  for parcel in parcels {
    expect pile.count(stacked => stacked.parcel == parcel)
      == parcels.count(other => other == parcel)
  }

  for box in pile {
    in_line = pile.filter(other => max(box.x, other.x) < min(box.right(), other.right()))
    expect in_line.count(other => max(box.y, other.y) < min(box.top(), other.top())) == 1
    expect box.y == 0 or in_line.any(other => other.top() == box.y)
  }
}

test "no box is set down where it would tip off" (pairs: List<[Good; 2]>) {
  pile = stack(pairs.map(pair => packed(pair)))
  for i, box in pile {
    if box.y == 0 { continue }

    // The columns of squares in which it's held up by a box that was already there.
    var held = List<Int>()
    for x in box.x..box.right() {
      if pile[..i].any(other => other.top() == box.y and other.x <= x < other.right()) {
        held.push(x)
      }
    }

    middle = F64(box.x + box.right()) / 2.0
    expect held.any(x => F64(x) < middle) and held.any(x => F64(x + 1) > middle)
  }
}
