// The keyboard's controls.
import widgets/shortcuts { Command }

import ./game
import ./presses

pub type Move = start_belt | seal | take_out | hurry | pause | end_pause

const before_play: List<Command<Move>> = [
  Command { id: :start_belt, label: "Start the belt", keys: "space" },
]

pub const during_play: List<Command<Move>> = [
  Command { id: :seal, label: "Seal the box", keys: "space" },
  Command { id: :take_out, label: "Take it out", keys: "backspace" },
  Command { id: :hurry, label: "Hurry the next item", keys: "left" },
  Command { id: :pause, label: "Pause", keys: "p" },
]

const while_paused: List<Command<Move>> = [
  Command { id: :end_pause, label: "Back to work", keys: "p" },
]

var listener = shortcuts.Listener()

live commands: List<Command<Move>> = match game.phase {
  :ready => before_play
  :playing => during_play
  :paused => while_paused
  :asking_to_start_over | :delivered => []
}

pub fn press(event: KeyEvent) {
  presses.note_key_down(event)
  move = @listener.press(event, @commands) else return
  if not presses.key_counts(event) { return }

  match move {
    :start_belt => game.start_belt()
    :seal => game.seal()
    :take_out => game.take_out()
    :hurry => game.hurry()
    :pause => game.pause()
    :end_pause => game.end_pause()
  }
}
