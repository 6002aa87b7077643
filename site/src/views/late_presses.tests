// A press that was meant for the red button never throws the pile away.
import test_tabs { BrowserTab, becomes_true, css, wait }

import ../playing { flawless, hurry_in, seal_boxes, start_order_one }

with test_tabs

fn shows_pile(tab: BrowserTab) -> Bool { tab.texts(css("h2 strong")) == ["13"] }

test "a late tap on a tall phone leaves the pile, and a fresh one tries the order again" {
  set_time_limit(120s)
  tab = start_order_one()
  tab.resize(390, 844)
  seal_boxes(tab, flawless[..10])
  hurry_in(tab, 4)
  red = tab.bounding_box("Seal the box")
  tab.tap("Seal the box")
  wait(1500ms)

  // Which part of the red button has "Try it again" under it depends on the fonts.
  tab.finger_down(css("main"), red.x + red.width / 2.0, red.y + red.height * each(0.5, 0.9))
  wait(each(0s, 2s))
  tab.finger_up()
  expect shows_pile(tab)
  wait(1s)
  tab.tap("Try it again")
  expect tab.is_visible("Start the belt")
}

type Means = mouse | finger | space | enter | bare_click

// Begins a press now, and ends it after this long. A key repeats before it's let go.
fn press_for(tab: BrowserTab, button: Str, means: Means, time: Duration) {
  match means {
    :mouse => {
      tab.hover(button)
      tab.pointer_down()
      wait(time)
      tab.pointer_up()
    }

    :finger => {
      tab.finger_down(button, 20.0, 10.0)
      wait(time)
      tab.finger_up()
    }

    :space | :enter => {
      tab.focus(button)
      tab.key_down(means.name)
      wait(time)
      tab.key_repeat(means.name)
      tab.key_up(means.name)
    }

    :bare_click => {
      tab.fire_event(button, "click")
      wait(time)
    }
  }
}

// Stops as the delivery appears.
fn deliver_flawlessly() -> BrowserTab {
  tab = start_order_one()
  seal_boxes(tab, flawless)
  expect becomes_true(2s, () => shows_pile(tab))
  tab
}

test "no press that begins in the delivery's first second dismisses it, and the next one does" {
  set_time_limit(120s)
  (button, means) = (each("New order", "Try it again"), each(Means.all))
  tab = deliver_flawlessly()
  press_for(tab, button, means, 0s)
  expect shows_pile(tab)
  wait(850ms)
  press_for(tab, button, means, 300ms)
  expect shows_pile(tab)
  press_for(tab, button, means, 0s)
  expect tab.is_visible("Start the belt")
  expect (tab.address() == "/?order=1") == (button == "Try it again")
}

test "nor does a finger that was down before the delivery appeared" {
  set_time_limit(120s)
  tab = start_order_one()
  tab.resize(390, 844)
  seal_boxes(tab, flawless)
  red = tab.bounding_box("Seal the box")
  tab.finger_down("Seal the box", red.width / 2.0, red.height * 0.9)
  wait(3s)
  tab.finger_up()
  expect shows_pile(tab)
  wait(1s)
  tab.fire_event("Try it again", "click")
  expect tab.is_visible("Start the belt")
}
