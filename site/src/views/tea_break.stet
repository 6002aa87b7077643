// What shows while the game is paused.
import widgets/dialog
import widgets/shortcuts

import ../game
import ../keys
import ../presses

pub view TeaBreak() {
  <dialog.AlertDialog aria-label="Paused" on.close={game.start()} on.keydown={keys.press(event)}>
    <h2>"Tea break"</h2>
    <p>"The belt has stopped, and will go on from where it was."</p>
    <KeySheet/>
    <footer class="row">
      <button on.click={game.reset()}>
        if game.week is none { "Start over" } else { "Start the week over" }
      </button>
      <button
        class="primary"
        autofocus
        on.click={
          presses.ignore_second_half(event)
          game.start()
        }
      >
        "Back to work"
      </button>
    </footer>
  </dialog.AlertDialog>
}

// With this inside TeaBreak, the prover gets stuck on the page's claim about a stall.
view KeySheet() {
  <shortcuts.Sheet commands={keys.during_play} class="wide-only"/>
}
