// The warehouse's noises, which follow the game.
import icons { Icon }

import ./game
import ./mood { mood_about }
import ./speaker { Note }

task announce_arrival {
  restart on game.shift.coming.size

  if game.shift.open is none { return }
  match mood_about(game.shift.open) {
    :delighted => play(Note { from: 1320, to: 1320, length: 0.3 })
    :calm => play(Note { from: 880, to: 880, length: 0.12 })
    :uneasy => play(Note { from: 660, to: 660, length: 0.12 })
    :aghast => play(Note { from: 150, to: 70, length: 0.6, is_harsh: true })
  }
}

task announce_seal {
  restart on game.shift.sealed.size

  parcel = game.shift.sealed.last() else return
  play(Note { from: 90, to: 700, length: 0.2, is_harsh: true })
  if parcel.air() > 0 { return }
  for i, pitch in [523.0, 659.0, 784.0, 1047.0] {
    play(Note { from: pitch, to: pitch, length: 0.3, delay: 0.12 + 0.07 * F64(i) })
  }
}

// A game that comes back after a reload doesn't announce its last item and seal again.
fn play(note: Note) {
  if game.phase == :playing { speaker.play(note) }
}

pub view SoundButton() {
  <button
    class="icon"
    aria-label={if speaker.is_on { "Turn the sound off" } else { "Turn the sound on" }}
    on.click={speaker.toggle()}
  >
    <Icon name={if speaker.is_on { icons.volume_2 } else { icons.volume_x }}/>
  </button>
}
