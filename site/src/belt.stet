// The belt brings a shift's items one at a time, and faster as it goes.
import json { Json }

import ./cartons { Shelf }
import ./goods { Item }
import ./shift { Shift }

// The time between items shrinks evenly from the first gap to the last.
pub table Pace | label: Str     | first_gap_ms: Int | last_gap_ms: Int {
  training     | "Training"     | 4200              | 2400
  weekday      | "Weekday"      | 3300              | 1500
  black_friday | "Black Friday" | 2000              | 740
}

pub Pace is Json

const hurry_factor = 12

pub type Belt {
  pub readonly shift: Shift,
  pub readonly pace: Pace,
  // A belt lasts for one play of an order or a day, and "Take it out" works once in that.
  pub readonly has_taken_out: Bool = false,
  waited_ms: Int = 0,
  is_hurried: Bool = false,
}
  claim 0 <= @waited_ms < @pace.first_gap_ms
  claim if @has_taken_out { @shift.has_stopped_short() }

// There's a whole gap to wait for the next item.
pub fn Belt.new(shift: Shift, pace: Pace) -> Belt {
  claim result.shift == shift and result.pace == pace
  claim result.waited_ms == 0 and not result.is_hurried and not result.has_taken_out

  Belt { shift, pace }
}

// All that a save has to keep of a belt. The layouts follow from the order's items, and the wait
// for the next one begins again.
pub data Progress { pace: Pace, box_sizes: List<Int>, on_bench: Int, has_taken_out: Bool }

pub fn Belt.progress(self) -> Progress {
  Progress {
    pace: @pace,
    box_sizes: @shift.box_sizes(),
    on_bench: @shift.items_on_bench(),
    has_taken_out: @has_taken_out,
  }
}

// The belt that has got this far through an order. It's none if no play could have.
pub fn Belt.resume(order: [Item], shelf: Shelf, progress: Progress) -> Belt? {
  claim if result is some(belt) {
    belt.shift.order == order
      and belt.shift.shelf == shelf
      and belt.progress() == progress
      and belt.waited_ms == 0
      and not belt.is_hurried
  }

  // Whatever has been played comes back, unless it's said to have spent "Take it out", and
  // couldn't have.
  claim every played: Shift {
    if played.has_reached(order, shelf, progress.box_sizes, progress.on_bench) {
      if progress.has_taken_out and not played.has_stopped_short() {
        result is none
      } else {
        result?.shift == played
      }
    }
  }

  shift = try Shift.resume(order, shelf, progress.box_sizes, progress.on_bench)
  if progress.has_taken_out and not shift.may_have_taken_out() { return none }
  Belt { ..Belt(shift, progress.pace), has_taken_out: progress.has_taken_out }
}

fn Belt.gap_ms(self) -> Int {
  claim 0 < @pace.last_gap_ms <= result <= @pace.first_gap_ms

  arrived = @shift.order.size - @shift.coming.size
  if arrived == 0 { return @pace.first_gap_ms }
  @pace.first_gap_ms - (@pace.first_gap_ms - @pace.last_gap_ms) * arrived / @shift.order.size
}

// An order has 36 items. With thousands, two gaps in a row could round to the same millisecond.
pub proof fn speeds_up_with_every_item(earlier: Belt, later: Belt) {
  require earlier.pace == later.pace, earlier.shift.order == later.shift.order
  require earlier.shift.order.size <= 1000
  claim if later.shift.coming.size < earlier.shift.coming.size { later.gap_ms() < earlier.gap_ms() }
}

// How much faster it's running than it did at the start.
pub fn Belt.speed(self) -> F64 { F64(@pace.first_gap_ms) / F64(@gap_ms()) }

// How far it has run, counted in items. Item n arrives as this reaches n + 1.
pub fn Belt.distance(self) -> F64 {
  F64(@shift.order.size - @shift.coming.size) + F64(@waited_ms) / F64(@gap_ms())
}

// Runs the belt for one frame. One gap after the last item, the packer seals what's left.
pub fn Belt.advance(edit self, ms: Size) {
  spec waited = old @waited_ms + ms * (if old @is_hurried { hurry_factor } else { 1 })
  claim @shift.order == old @shift.order and @shift.shelf == old @shift.shelf and @pace == old @pace
  claim @has_taken_out == old @has_taken_out

  // Nothing happens until the gap is up. Then the belt moves on, and a whole new gap begins.
  claim if waited < (old self).gap_ms() {
    @shift == old @shift and @waited_ms == waited and @is_hurried == old @is_hurried
  } else {
    @waited_ms == 0
      and not @is_hurried
      and if (old @shift.coming).is_empty() {
        @shift.is_over()
      } else {
        @shift.coming == (old @shift.coming)[1..]
      }
  }

  // The packer never takes the choice from the player while the next item could still join.
  claim if (old @shift).can_next_join() { @shift.sealed == old @shift.sealed }

  // However long the frame, at most one item arrives, and the only parcel that can be sealed is the
  // one that was on show before it. So no layout is skipped, or sealed unseen.
  claim @shift.coming.size >= old @shift.coming.size - 1
  claim @shift.sealed == old @shift.sealed
    or ((old @shift.open) is some(shown) and @shift.sealed == old @shift.sealed + [shown])

  claim never panics except ["deep recursion"]
  claim terminates

  waited_ms = @waited_ms + (if @is_hurried { ms * hurry_factor } else { ms })
  if waited_ms < @gap_ms() {
    @waited_ms = waited_ms
    return
  }

  @waited_ms = 0
  @is_hurried = false
  if @shift.coming.is_empty() { @shift.seal() } else { @shift.receive() }
}

// Runs the belt flat out until the next item has arrived.
pub fn Belt.hurry(edit self) {
  claim identical(self, Belt { ..old self, is_hurried: true })

  @is_hurried = true
}

// The player's press ships the parcel that's on show, and neither holds up the belt nor moves it
// on.
pub fn Belt.seal(edit self) {
  claim identical(self, Belt { ..old self, shift: @shift })
  claim @shift.order == old @shift.order and @shift.shelf == old @shift.shelf
  claim @shift.coming == old @shift.coming
  claim @shift.open is none
  claim if (old @shift.open) is some(shown) {
    @shift.sealed == old @shift.sealed + [shown]
  } else {
    @shift.sealed == old @shift.sealed
  }

  @shift.seal()
}

pub fn Belt.can_take_out(self) -> Bool { not @has_taken_out and @shift.open?.carton == :behemoth }

// The player's second chance. Like a seal, it neither holds up the belt nor moves it on.
pub fn Belt.take_out(edit self) {
  claim if (old @shift.open)?.carton == :behemoth and not old @has_taken_out {
    identical(self, Belt { ..old self, shift: @shift, has_taken_out: true })
      and @shift.is_after_take_out(old @shift)
  } else {
    identical(self, old self)
  }

  claim never panics except ["deep recursion"]
  claim terminates

  if not @can_take_out() { return }
  @shift.take_out()
  @has_taken_out = true
}
