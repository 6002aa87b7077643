// Makes notes, while the sound is on. Which ones, and when, is up to sound.stet.
import browser
import storage

live setting = storage.slot("sound", true)
pub live is_on = @setting.value

var audio: AudioContext? = none

// A note slides from one pitch to another. Pitches are in hertz, and times in seconds.
pub data Note { from: F64, to: F64, length: F64, delay: F64 = 0.0, is_harsh: Bool = false }

pub fn toggle() {
  @setting.set(not @is_on)
  wake()
}

// Some browsers let audio start only during a press, so call this from the press's own handler.
pub fn wake() {
  if @is_on { Speaker.wake() }
}

pub fn play(note: Note) {
  if @is_on { Speaker.play(note) }
}

// A test provides its own, to listen.
pub port Speaker {
  wake()
  play(note: Note)
}

pub data WebAudio {}

pub WebAudio is Speaker {
  fn wake(self) { start_audio() }
  fn play(self, note: Note) { synthesize(note) }
}

fn start_audio() {
  if @audio is none and window.supports("AudioContext") { @audio = AudioContext() }
  if @audio is some(context) { resume(context) }
}

// If the browser refuses, the game goes on in silence.
action resume(context: AudioContext) {
  restart if running

  await context.resume() catch _ {}
}

fn synthesize(note: Note) {
  context = @audio else return

  // Notes that were left waiting would all sound at once when the audio woke.
  if context.state != :running { return resume(context) }

  start = context.current_time + note.delay
  end = start + note.length
  tone = OscillatorNode(context, type: if note.is_harsh { :sawtooth } else { :triangle })
  tone.frequency.set_value_at_time(note.from, start)
  tone.frequency.exponential_ramp_to_value_at_time(note.to, end)
  volume = GainNode(context)
  volume.gain.set_value_at_time(0.14, start)
  volume.gain.exponential_ramp_to_value_at_time(0.004, end)
  tone.connect(volume)
  volume.connect(context.destination)
  tone.start(start)
  tone.stop(end)
}
