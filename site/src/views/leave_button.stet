import ../presses

const late_press_ms = 1000.0

// A button that throws a game or its pile away. It can appear under a finger that was aimed at
// something else, so it ignores a press that began before it had been showing for a second.
pub view LeaveButton(children: view(), on.press, ...button) {
  var shown_at: F64? = none

  task note_first_frame { @shown_at = await Window.next_frame() }

  fn is_too_soon(time: F64) -> Bool { time < (@shown_at else return true) + late_press_ms }

  // Space clicks as it's let go, so it has to be stopped as it goes down, and as it repeats. An
  // early pointer mustn't bring the focus here, where the next Space would press the button.
  <button
    on.pointerdown={if is_too_soon(event.time_stamp) { event.prevent_default() }}
    on.keydown={
      if event.key == " " and (event.repeat or is_too_soon(event.time_stamp)) {
        event.prevent_default()
      }
    }
    on.click={
      if not is_too_soon(presses.pointer_down_time(event) else event.time_stamp) { on.press() }
    }
    ...
  >
    children()
  </button>
}
