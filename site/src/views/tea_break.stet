// What shows while the game is paused.
import widgets/dialog
import widgets/shortcuts

import ../game
import ../keys
import ../presses
import ./leave_button { LeaveButton }

pub view TeaBreak() {
  <dialog.AlertDialog
    aria-label="Paused"
    on.close={game.end_pause()}
    on.keydown={keys.press(event)}
  >
    <h2>"Tea break"</h2>
    <p>"The belt has stopped, and will go on from where it was."</p>
    <KeySheet/>
    <footer class="row">
      if game.week is none {
        <LeaveButton on.press={game.start_over()}>"Start over"</LeaveButton>
      } else {
        <button on.click={game.ask_to_start_over()}>"Start the week over"</button>
      }
      <button
        class="primary"
        autofocus
        on.click={
          presses.ignore_second_half(event)
          game.end_pause()
        }
      >
        "Back to work"
      </button>
    </footer>
  </dialog.AlertDialog>
}

pub view StartOverQuestion() {
  <dialog.AlertDialog
    aria-label="Throw away this week?"
    on.close={game.decline_to_start_over()}
    on.keydown={keys.press(event)}
  >
    <h2>"Throw away this week?"</h2>
    <p>"You'd start again from Monday morning."</p>
    <footer class="row">
      <LeaveButton on.press={game.start_over()}>"Throw it away"</LeaveButton>
      <button class="primary" autofocus on.click={game.decline_to_start_over()}>"Keep it"</button>
    </footer>
  </dialog.AlertDialog>
}

// With this inside TeaBreak, the prover gets stuck on the page's claim about a stall.
view KeySheet() {
  <shortcuts.Sheet commands={keys.during_play} class="wide-only"/>
}
