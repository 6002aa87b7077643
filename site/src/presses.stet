// When a press counts. All of those rules are in this file:
// - An InstantButton acts as its press goes down, and never again for that press.
// - A WaitASecondButton ignores an early press, which is one that begins in its first second.
// - After a press on a SinglePressButton, the second half of a double press does nothing anywhere.
// - A key that's held counts once.
//
// Times are the events' own, in milliseconds, so a stall between two events changes nothing.
import browser

const early_press_ms = 1000.0

// The two halves of a double press go down no further apart than this.
const double_press_ms = 500.0
const double_press_pixels = 40.0

// Some phones hold a click back, to see whether a second tap follows. Some presses never make one.
const longest_wait_for_click_ms = 500.0

// A click comes when the pointer lets go, and by then another item may have arrived. So this acts
// as the pointer goes down, and on a click only if no pointer made it, as when Enter is pressed.
pub view InstantButton(children: view(), on.press, ...button) {
  <button
    on.pointerdown={if pointer_counts(event) { on.press() }}
    on.click={if press_behind(event) is none { on.press() }}
    ...
  >
    children()
  </button>
}

// A button that throws a game or its pile away can appear under a finger that was aimed at
// something else. So this one ignores a press that began before it had been showing for a second.
pub view WaitASecondButton(children: view(), on.press, ...button) {
  var shown_at: F64? = none

  task note_first_frame { @shown_at = await Window.next_frame() }

  fn is_early(time: F64) -> Bool { time < (@shown_at else return true) + early_press_ms }

  // Space clicks as it's let go, so it has to be stopped as it goes down, and as it repeats. An
  // early pointer mustn't bring the focus here, where the next Space would press the button.
  <button
    on.pointerdown={if is_early(event.time_stamp) { event.prevent_default() }}
    on.keydown={
      if event.key == " " and (event.repeat or is_early(event.time_stamp)) {
        event.prevent_default()
      }
    }
    on.click={if not is_early(press_behind(event)?.began_at else event.time_stamp) { on.press() }}
    ...
  >
    children()
  </button>
}

// Stet drops the second click of a double press, but that's too late for a control that acts as
// the pointer goes down. So a button that uncovers such controls is one of these.
pub view SinglePressButton(children: view(), on.press, ...button) {
  <button
    on.click={
      @first_half = press_behind(event)
      on.press()
    }
    ...
  >
    children()
  </button>
}

// Whether a control should act on a pointer that's going down.
pub fn pointer_counts(down: PointerEvent) -> Bool {
  down.button == 0 and not is_second_half(Press(down))
}

// A key that's held down would seal every item into a box of its own.
pub fn key_counts(down: KeyEvent) -> Bool { not down.repeat }

// Enter presses the focused button again each time that it repeats, and Escape would go on from
// closing the question to ending the pause.
pub fn note_key_down(event: KeyEvent) {
  if not key_counts(event) and event.key is "Enter" | "Escape" { event.prevent_default() }
}

// The rest follows the pointers, to match each click with the press that made it, if one did. The
// click can't say, since a screen reader may send one that looks like the mouse's.

// When a pointer went down, and where in the window.
data Press { began_at: F64, x: F64, y: F64 }
data Release { press: Press, ended_at: F64 }

// Each pointer that's down, by its id.
var held = Map<Int, Press>()

// The press that ended last, until its click has come.
var awaiting_click: Release? = none

// The press that was waiting when the latest click came, for that click's handlers to ask about.
var behind_latest_click: Release? = none

// The press whose second half is to be ignored.
var first_half: Press? = none

fn Press.new(down: PointerEvent) -> Press {
  Press { began_at: down.time_stamp, x: down.client_x, y: down.client_y }
}

pub fn note_pointer_down(event: PointerEvent) {
  if event.button != 0 { return }
  @held[event.id] = Press(event)

  // A second half doesn't take the focus or select a word either.
  if is_second_half(Press(event)) { event.prevent_default() }
}

pub fn note_pointer_up(event: PointerEvent) {
  press = @held.swap_remove(event.id) else return
  @awaiting_click = Release { press, ended_at: event.time_stamp }
}

task forget_finished {
  // The document hears these after the page's elements have, and hears them in the margins too.
  document.on_pointerup(event => _ = @held.swap_remove(event.pointer_id))
  document.on_pointercancel(event => _ = @held.swap_remove(event.pointer_id))

  // A press makes only one click. It's heard before the elements here, or a dialog would hide it.
  document.on_click(click => match_click(click), capture: true)
  await until false
}

fn match_click(click: MouseEvent) {
  @behind_latest_click = @awaiting_click.take()
  if click.detail > 0 and @behind_latest_click is some(release) and is_second_half(release.press) {
    click.stop_propagation()
    click.prevent_default()
  }
}

// It's none if no pointer made this click.
fn press_behind(click: PointerEvent) -> Press? {
  if click.click_count == 0 { return none }
  if @behind_latest_click is some(release)
      and click.time_stamp - release.ended_at <= longest_wait_for_click_ms {
    return release.press
  }

  // A mouse still counts as down at its click, if another of its buttons is held.
  @held.values().first()
}

fn is_second_half(press: Press) -> Bool {
  first = @first_half else return false
  0.0 <= press.began_at - first.began_at <= double_press_ms
    and (press.x - first.x).hypot(press.y - first.y) <= double_press_pixels
}
