import test_tabs { BrowserTab, css, open_tab, wait }

import ./speaker { Speaker }
import ./test_helpers/playing { let_in, open_order_one, start_order_one }
import ./test_helpers/reading { on_bench }

with test_tabs

test "the sound stays off once it's turned off" {
  tab = open_order_one()
  tab.reload()
  expect tab.is_visible("Turn the sound on")
}

test "every sound plays without a fault, and Space goes on sealing after the button is used" {
  tab = start_order_one()
  tab.click("Turn the sound on")
  let_in(tab, 1)
  tab.press("space")
  expect tab.texts(css(".cost")) == ["+3 air"]
  let_in(tab, 2)
  tab.press("space")
  expect tab.texts(css(".cost")) == ["Perfect!"]
  let_in(tab, 3)
  expect on_bench(tab) == "Behemoth · 62 air" and tab.is_visible("Turn the sound off")
}

type Listener {}

Listener is Speaker {
  fn wake(self) {}
  fn play(self, _note: Note) {}
}

fn pitches_heard() -> List<F64> { Speaker.play.calls.map(call => call.args.note.from) }

test "each arrival and each seal has its sound, until it's turned off" with Speaker = Listener {} {
  tab = start_order_one()
  tab.click("Turn the sound on")
  let_in(tab, 1)
  tab.press("space")
  expect pitches_heard() == [880.0, 90.0]

  // The sardines make a perfect fit, which gets a fanfare as it's sealed.
  let_in(tab, 2)
  tab.press("space")
  expect pitches_heard()[2..] == [880.0, 1320.0, 90.0, 523.0, 659.0, 784.0, 1047.0]

  // The trumpet leaves a gap, the clock fills it, and the television calls for the Behemoth.
  let_in(tab, 3)
  expect pitches_heard()[9..] == [660.0, 1320.0, 150.0]

  tab.click("Turn the sound off")
  let_in(tab, 1)
  tab.press("space")
  let_in(tab, 1)
  expect pitches_heard().size == 12
}

test "Space starts the audio along with the belt, in silence" with Speaker = Listener {} {
  tab = open_tab("/?order=1")
  expect Speaker.wake.calls.is_empty()
  tab.press("space")
  expect Speaker.wake.calls.size == 1
  wait(3200ms)
  expect pitches_heard().is_empty()
  let_in(tab, 1)
  expect pitches_heard() == [880.0] and Speaker.wake.calls.size == 1
}

// A capital letter marks a button, and the rest are keys.
fn use_control(tab: BrowserTab, control: Str) {
  if control[0] is 'A'..='Z' { tab.click(control) } else { tab.press(control) }
}

test "every press that runs the belt wakes the audio, if the sound is on"
    with Speaker = Listener {} {
  tab = open_tab("/?order=1")
  has_sound = each(true, false)
  if not has_sound { tab.click("Turn the sound off") }
  for i, control in [
    each("Start the belt", "space"), "Back to work", "space", "enter", "p", "escape",
  ] {
    use_control(tab, control)
    expect Speaker.wake.calls.size == if has_sound { i + 1 } else { 0 }
    tab.click("Pause")
  }

  expect pitches_heard().is_empty()
}

test "turning the sound on wakes the audio, in silence" with Speaker = Listener {} {
  tab = open_order_one()
  if each(false, true) { tab.click("Start the belt") }
  expect Speaker.wake.calls.is_empty()
  tab.click("Turn the sound on")
  expect Speaker.wake.calls.size == 1 and pitches_heard().is_empty()
}

test "a game comes back from a reload in silence" with Speaker = Listener {} {
  tab = open_tab("/?order=1")
  tab.press("space")
  let_in(tab, 1)
  tab.press("space")
  let_in(tab, 1)
  tab.reload()
  tab.press("space")
  expect pitches_heard() == [880.0, 90.0, 880.0] and Speaker.wake.calls.size == 2
}
