// The days of a working week.
import ./cartons { Carton, Shelf }

// The margin is the air that a morning grants beyond the least possible.
pub table Day | label: Str  | shelf: Shelf | margin: Int {
  monday      | "Monday"    | :usual       | 70
  tuesday     | "Tuesday"   | :tuesday     | 50
  wednesday   | "Wednesday" | :wednesday   | 30
  thursday    | "Thursday"  | :thursday    | 20
  friday      | "Friday"    | :friday      | 10
}

pub data Swap { goes: Carton, comes: Carton }

pub table swap_on(day: Day) -> Swap? {
  :monday    => none
  :tuesday   => Swap { goes: :plank, comes: :drawer }
  :wednesday => Swap { goes: :shoebox, comes: :pizza_box }
  :thursday  => Swap { goes: :tiddler, comes: :cube }
  :friday    => Swap { goes: :hatbox, comes: :sleeve }
}

// So the swap that a morning pictures is all that has changed on the shelf.
pub proof fn one_carton_is_swapped_each_morning(yesterday: Day, today: Day, carton: Carton) {
  require Int(today) == Int(yesterday) + 1

  spec was_there = yesterday.shelf.cartons.has(carton)
  spec is_there = today.shelf.cartons.has(carton)
  claim swap_on(today) is some(swap)
    and (was_there and not is_there) == (carton == swap.goes)
    and (is_there and not was_there) == (carton == swap.comes)
}
