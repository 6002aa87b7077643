// The warehouse's noises, which follow the game.
import browser
import icons { Icon }
import storage

import ./game
import ./mood { mood_about }

live is_on = storage.slot("sound", true)

var audio: AudioContext? = none

// A note slides from one pitch to another. Pitches are in hertz, and times in seconds.
pub data Note { from: F64, to: F64, length: F64, delay: F64 = 0.0, is_harsh: Bool = false }

task announce_arrival {
  restart on game.shift.coming.size

  if game.shift.open is none { return }
  match mood_about(game.shift.open) {
    :delighted => play(Note { from: 1320, to: 1320, length: 0.3 })
    :calm => play(Note { from: 880, to: 880, length: 0.12 })
    :uneasy => play(Note { from: 660, to: 660, length: 0.12 })
    :aghast => play(Note { from: 150, to: 70, length: 0.6, is_harsh: true })
  }
}

task announce_seal {
  restart on game.shift.sealed.size

  parcel = game.shift.sealed.last() else return
  play(Note { from: 90, to: 700, length: 0.2, is_harsh: true })
  if parcel.air() > 0 { return }
  for i, pitch in [523.0, 659.0, 784.0, 1047.0] {
    play(Note { from: pitch, to: pitch, length: 0.3, delay: 0.12 + 0.07 * F64(i) })
  }
}

// Some browsers let audio start only during a press, so call this from the press's own handler.
pub fn wake() {
  if @is_on.value { Speaker.wake() }
}

// A game that comes back after a reload doesn't announce its last item and seal again.
fn play(note: Note) {
  if @is_on.value and game.phase == :playing { Speaker.play(note) }
}

// A test provides its own, to listen.
pub port Speaker {
  wake()
  play(note: Note)
}

pub data WebAudio {}

pub WebAudio is Speaker {
  fn wake(self) { start_audio() }
  fn play(self, note: Note) { synthesize(note) }
}

fn start_audio() {
  if @audio is none and window.supports("AudioContext") { @audio = AudioContext() }
  if @audio is some(context) { resume(context) }
}

// If the browser refuses, the game goes on in silence.
action resume(context: AudioContext) {
  restart if running

  await context.resume() catch _ {}
}

fn synthesize(note: Note) {
  context = @audio else return

  // Notes that were left waiting would all sound at once when the audio woke.
  if context.state != :running { return resume(context) }

  start = context.current_time + note.delay
  end = start + note.length
  tone = OscillatorNode(context, type: if note.is_harsh { :sawtooth } else { :triangle })
  tone.frequency.set_value_at_time(note.from, start)
  tone.frequency.exponential_ramp_to_value_at_time(note.to, end)
  volume = GainNode(context)
  volume.gain.set_value_at_time(0.14, start)
  volume.gain.exponential_ramp_to_value_at_time(0.004, end)
  tone.connect(volume)
  volume.connect(context.destination)
  tone.start(start)
  tone.stop(end)
}

pub view SoundButton() {
  <button
    class="icon"
    aria-label={if @is_on.value { "Turn the sound off" } else { "Turn the sound on" }}
    on.click={
      @is_on.set(not @is_on.value)
      wake()
    }
  >
    <Icon name={if @is_on.value { icons.volume_2 } else { icons.volume_x }}/>
  </button>
}
