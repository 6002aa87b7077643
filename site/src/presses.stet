// Matches each click with the pointer's press that made it, if one did. The click can't say, since
// a screen reader may send one that looks like the mouse's. Times are the events' own, in
// milliseconds, so a stall between two events changes nothing.
import browser

// Some phones hold a click back, to see whether a second tap follows. Some presses never make one.
const longest_wait_for_click_ms = 500.0

data Release { began_at: F64, ended_at: F64 }

// When each pointer that's down went down, by its id.
var held = Map<Int, F64>()

// The press that ended last, until its click has come.
var released: Release? = none
var released_before_click: Release? = none

pub fn begin(event: PointerEvent) {
  if event.button == 0 { @held[event.id] = event.time_stamp }
}

pub fn end(event: PointerEvent) {
  began_at = @held.swap_remove(event.id) else return
  @released = Release { began_at, ended_at: event.time_stamp }
}

task forget_finished {
  // The document hears these after the page's elements have, and hears them in the margins too.
  document.on_pointerup(event => _ = @held.swap_remove(event.pointer_id))
  document.on_pointercancel(event => _ = @held.swap_remove(event.pointer_id))

  // A press makes only one click. It's heard before the elements here, or a dialog would hide it.
  document.on_click(_ => @released_before_click = @released.take(), capture: true)
  await until false
}

// When the pointer that made this click went down. It's none if no pointer made it.
pub fn pointer_down_time(click: PointerEvent) -> F64? {
  if click.click_count == 0 { return none }
  if @released_before_click is some(press)
      and click.time_stamp - press.ended_at <= longest_wait_for_click_ms {
    return press.began_at
  }

  // A mouse still counts as down at its click, if another of its buttons is held.
  @held.values().first()
}
