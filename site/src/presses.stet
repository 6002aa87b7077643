// Matches each click with the pointer's press that made it, if one did. The click can't say, since
// a screen reader may send one that looks like the mouse's. Times are the events' own, in
// milliseconds, so a stall between two events changes nothing.
import browser

// Some phones hold a click back, to see whether a second tap follows. Some presses never make one.
const longest_wait_for_click_ms = 500.0

// The two halves of a double press go down no further apart than this.
const double_press_ms = 500.0
const double_press_pixels = 40.0

// When a pointer went down, and where in the window.
data Press { began_at: F64, x: F64, y: F64 }
data Release { press: Press, ended_at: F64 }

// Each pointer that's down, by its id.
var held = Map<Int, Press>()

// The press that ended last, until its click has come.
var released: Release? = none
var released_before_click: Release? = none

// The press whose second half is to be ignored.
var first_half: Press? = none

fn Press.new(down: PointerEvent) -> Press {
  Press { began_at: down.time_stamp, x: down.client_x, y: down.client_y }
}

pub fn begin(event: PointerEvent) {
  if event.button != 0 { return }
  @held[event.id] = Press(event)

  // It doesn't take the focus or select a word either.
  if is_second_half(Press(event)) { event.prevent_default() }
}

pub fn end(event: PointerEvent) {
  press = @held.swap_remove(event.id) else return
  @released = Release { press, ended_at: event.time_stamp }
}

task forget_finished {
  // The document hears these after the page's elements have, and hears them in the margins too.
  document.on_pointerup(event => _ = @held.swap_remove(event.pointer_id))
  document.on_pointercancel(event => _ = @held.swap_remove(event.pointer_id))

  // A press makes only one click. It's heard before the elements here, or a dialog would hide it.
  document.on_click(click => match_click(click), capture: true)
  await until false
}

fn match_click(click: MouseEvent) {
  @released_before_click = @released.take()
  if click.detail > 0
      and @released_before_click is some(release)
      and is_second_half(release.press) {
    click.stop_propagation()
    click.prevent_default()
  }
}

// When the pointer that made this click went down. It's none if no pointer made it.
pub fn pointer_down_time(click: PointerEvent) -> F64? { press_behind(click)?.began_at }

fn press_behind(click: PointerEvent) -> Press? {
  if click.click_count == 0 { return none }
  if @released_before_click is some(release)
      and click.time_stamp - release.ended_at <= longest_wait_for_click_ms {
    return release.press
  }

  // A mouse still counts as down at its click, if another of its buttons is held.
  @held.values().first()
}

// Stet drops the second click of a double press, but that's too late for a control that acts as
// the pointer goes down. So a button that uncovers such controls passes its click to this.
pub fn ignore_second_half(click: PointerEvent) { @first_half = press_behind(click) }

// Whether a control should act on a pointer that's going down.
pub fn counts(down: PointerEvent) -> Bool { down.button == 0 and not is_second_half(Press(down)) }

fn is_second_half(press: Press) -> Bool {
  first = @first_half else return false
  0.0 <= press.began_at - first.began_at <= double_press_ms
    and (press.x - first.x).hypot(press.y - first.y) <= double_press_pixels
}
