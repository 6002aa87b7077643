// What shows while the game is paused.
import widgets/dialog
import widgets/shortcuts

import ../game
import ../keys
import ../presses { SinglePressButton, WaitASecondButton }

pub view TeaBreak() {
  <dialog.AlertDialog
    aria-label="Paused"
    on.close={game.end_pause()}
    on.keydown={keys.press(event)}
  >
    <h2>"Tea break"</h2>
    <p>"The belt has stopped, and will go on from where it was."</p>
    <KeySheet/>
    <footer class="row">
      if game.week is none {
        <WaitASecondButton on.press={game.start_over()}>"Start over"</WaitASecondButton>
      } else {
        <button on.click={game.ask_to_start_over()}>"Start the week over"</button>
      }
      <SinglePressButton class="primary" autofocus on.press={game.end_pause()}>
        "Back to work"
      </SinglePressButton>
    </footer>
  </dialog.AlertDialog>
}

pub view StartOverQuestion() {
  <dialog.AlertDialog
    aria-label="Throw away this week?"
    on.close={game.decline_to_start_over()}
    on.keydown={keys.press(event)}
  >
    <h2>"Throw away this week?"</h2>
    <p>"You'd start again from Monday morning."</p>
    <footer class="row">
      <WaitASecondButton on.press={game.start_over()}>"Throw it away"</WaitASecondButton>
      <button class="primary" autofocus on.click={game.decline_to_start_over()}>"Keep it"</button>
    </footer>
  </dialog.AlertDialog>
}

// With this inside TeaBreak, the prover gets stuck on the page's claim about a stall.
view KeySheet() {
  <shortcuts.Sheet commands={keys.during_play} class="wide-only"/>
}
