// The belt brings a shift's items one at a time, and faster as it goes.
import json { Json }

import ./goods { Item }
import ./shift { Shift }

// The time between items shrinks evenly from the first gap to the last.
pub table Pace | label: Str     | first_gap_ms: Int | last_gap_ms: Int {
  training     | "Training"     | 4200              | 2400
  weekday      | "Weekday"      | 3300              | 1500
  black_friday | "Black Friday" | 2000              | 740
}

pub Pace is Json

const hurry_factor = 12

pub type Belt {
  pub readonly shift: Shift,
  pub readonly pace: Pace,
  waited_ms: Int = 0,
  is_hurried: Bool = false,
}

pub fn Belt.new(order: [Item], pace: Pace) -> Belt { Belt { shift: Shift(order), pace } }

fn Belt.gap_ms(self) -> Int {
  arrived = @shift.order.size - @shift.coming.size
  if arrived == 0 { return @pace.first_gap_ms }
  @pace.first_gap_ms - (@pace.first_gap_ms - @pace.last_gap_ms) * arrived / @shift.order.size
}

// How much faster it's running than it did at the start.
pub fn Belt.speed(self) -> F64 { F64(@pace.first_gap_ms) / F64(@gap_ms()) }

// How far it has run, counted in items. Item n arrives as this reaches n + 1.
pub fn Belt.distance(self) -> F64 {
  F64(@shift.order.size - @shift.coming.size) + F64(@waited_ms) / F64(@gap_ms())
}

// Runs the belt for one frame. One gap after the last item, the packer seals what's left.
pub fn Belt.advance(edit self, ms: Size) {
  claim @shift.order == old @shift.order

  // However long the frame, at most one item arrives, and the only parcel that can be sealed is the
  // one that was on show before it. So no layout is skipped, or sealed unseen.
  claim @shift.coming.size >= old @shift.coming.size - 1
  claim @shift.sealed == old @shift.sealed
    or ((old @shift.open) is some(shown) and @shift.sealed == old @shift.sealed + [shown])

  @waited_ms += if @is_hurried { ms * hurry_factor } else { ms }
  if @waited_ms < @gap_ms() { return }

  @waited_ms = 0
  @is_hurried = false
  if @shift.coming.is_empty() { @shift.seal() } else { @shift.receive() }
}

// Runs the belt flat out until the next item has arrived.
pub fn Belt.hurry(edit self) { @is_hurried = true }

pub fn Belt.seal(edit self) { @shift.seal() }
