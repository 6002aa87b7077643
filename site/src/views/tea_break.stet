// What shows while the game is paused.
import widgets/dialog
import widgets/shortcuts

import ../game
import ../keys
import ../presses
import ./leave_button { LeaveButton }

pub view TeaBreak() {
  <dialog.AlertDialog aria-label="Paused" on.close={game.start()} on.keydown={keys.press(event)}>
    <h2>"Tea break"</h2>
    <p>"The belt has stopped, and will go on from where it was."</p>
    <KeySheet/>
    <footer class="row">
      if game.week is none {
        <LeaveButton on.press={game.reset()}>"Start over"</LeaveButton>
      } else {
        <button on.click={game.ask_to_reset()}>"Start the week over"</button>
      }
      <button
        class="primary"
        autofocus
        on.click={
          presses.ignore_second_half(event)
          game.start()
        }
      >
        "Back to work"
      </button>
    </footer>
  </dialog.AlertDialog>
}

pub view ThrowAwayQuestion() {
  <dialog.AlertDialog
    aria-label="Throw away this week?"
    on.close={game.keep_week()}
    on.keydown={keys.press(event)}
  >
    <h2>"Throw away this week?"</h2>
    <p>"You'd start again from Monday morning."</p>
    <footer class="row">
      <LeaveButton on.press={game.reset()}>"Throw it away"</LeaveButton>
      <button class="primary" autofocus on.click={game.keep_week()}>"Keep it"</button>
    </footer>
  </dialog.AlertDialog>
}

// With this inside TeaBreak, the prover gets stuck on the page's claim about a stall.
view KeySheet() {
  <shortcuts.Sheet commands={keys.during_play} class="wide-only"/>
}
