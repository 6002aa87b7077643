// The row of buttons below the warehouse.
import icons { Icon }

import ../game
import ../presses { InstantButton }
import ./pace_picker { PacePicker }

pub view Controls() {
  <div class="controls" class.under-way={game.phase != :ready}>
    if game.phase == :ready {
      if game.can_choose_pace {
        <PacePicker class="before setting"/>
      } else {
        <p class="before setting muted">
          "The pace is " <strong>{game.pace.label}</strong> " all week."
        </p>
      }
      <button class="primary big" on.click={game.start_belt()}>
        "Start the belt" <Key name="Space"/>
      </button>
      <p class="after setting muted">{pace_picker.describe(game.pace)}</p>
    } else {
      <button class="before" on.click={game.pause()}>
        <Icon name={icons.pause}/>"Pause" <Key name="P"/>
      </button>
      <InstantButton class="primary big" autofocus on.press={game.seal()}>
        "Seal the box" <Key name="Space"/>
      </InstantButton>
      <InstantButton class="after" on.press={game.hurry()}>
        <Icon name={icons.rewind}/>"Hurry" <Key name="←"/>
      </InstantButton>
      <TakeOutButton/>
    }
  </div>
}

// It's never `disabled`, which would cost it the focus, and could hide the start of a press that's
// still held when a Behemoth comes.
pub view TakeOutButton() {
  <InstantButton class="take-out" aria-disabled={not game.can_take_out} on.press={game.take_out()}>
    if game.belt.has_taken_out {
      "Used"
    } else {
      <Icon name={icons.undo_2}/>"Take it out" <Key name="Backspace"/>
    }
  </InstantButton>
}

view Key(name: Str) {
  <kbd class="wide-only" aria-hidden="true">{name}</kbd>
}
