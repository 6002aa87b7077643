// However a press is made, it counts once, at the moment when it goes down.
import test_tabs { BrowserTab, css, wait }

import ../test_helpers/playing { hurry_in, let_in, start_order_one }
import ../test_helpers/pressing { Means, begin_press, end_press, press }
import ../test_helpers/reading { Counts, on_bench, tally }

with test_tabs

test "a press seals the box that's showing as it goes down, and no other" {
  set_time_limit(120s)
  tab = start_order_one()
  let_in(tab, 1)
  means = each(Means.mouse, :finger, :key("space"), :key("enter"))
  begin_press(tab, each("Seal the box", css(".bench svg")), means)
  let_in(tab, 1)
  end_press(tab, means)
  expect tally(tab) == Counts { air_shipped: 3, boxes: 1, to_come: 34 }
  expect on_bench(tab) == "Tiddler · 2 air"
}

test "a press hurries the item that's next as it goes down, and no other" {
  tab = start_order_one()
  pressed_at = Clock.now()
  means = each(Means.mouse, :finger, :key("left"))
  begin_press(tab, "Hurry", means)
  let_in(tab, 1)
  end_press(tab, means)

  // Left alone, each of the first two items takes over three seconds.
  expect Clock.now() - pressed_at < 1s
  wait(2s)
  expect tab.texts(css(".slip")) == ["1 of 8 items"]
}

test "\"Take it out\" counts as it goes down, so one that's too early is never spent" {
  set_time_limit(120s)
  (arrived, left_on_bench, label) =
    each((5, "6 of 8 items", "Take it out"), (6, "2 of 8 items", "Used"))
  tab = start_order_one()
  hurry_in(tab, arrived)
  tab.focus("Take it out")
  means = each(Means.mouse, :finger, :key("backspace"), :key("enter"))
  begin_press(tab, css(".take-out"), means)
  let_in(tab, 1)
  end_press(tab, means)
  expect tab.texts(css(".slip")) == [left_on_bench] and tab.is_visible(label)
}

test "a click that begins just before the television arrives keeps it out" {
  tab = start_order_one()
  let_in(tab, 5)
  wait(2900ms)
  expect on_bench(tab) == "Hatbox · 2 air"
  press(tab, "Seal the box", :mouse, held_for: 200ms)
  expect tally(tab) == Counts { air_shipped: 2, boxes: 1, to_come: 30 }
}

test "holding Space down seals just once" {
  tab = start_order_one()
  let_in(tab, 1)
  tab.key_down("space")
  let_in(tab, 1)
  tab.key_repeat("space")
  tab.key_up("space")
  expect tally(tab) == Counts { air_shipped: 3, boxes: 1, to_come: 34 }
    and on_bench(tab) == "Tiddler · 2 air"
}

test "holding Enter on the button seals just once" {
  tab = start_order_one()
  let_in(tab, 1)
  tab.key_down("enter")
  let_in(tab, 1)
  tab.key_repeat("enter")
  expect tally(tab) == Counts { air_shipped: 3, boxes: 1, to_come: 34 }
}

test "a Backspace that's held from before the Behemoth doesn't spend \"Take it out\"" {
  tab = start_order_one()
  hurry_in(tab, 5)
  tab.key_down("backspace")
  let_in(tab, 1)
  tab.key_repeat("backspace")
  expect on_bench(tab) == "Behemoth · 53 air" and tab.is_enabled("Take it out")
}

test "the mouse's other button is no press" {
  tab = start_order_one()
  let_in(tab, 1)
  tab.right_click(each("Seal the box", css(".bench svg"), "Hurry"))
  wait(1s)
  expect on_bench(tab) == "Tiddler · 3 air"
}

test "a counted click that no pointer made seals the box" {
  tab = start_order_one()
  let_in(tab, 1)
  tab.fire_event("Seal the box", "click")
  expect tally(tab) == Counts { air_shipped: 3, boxes: 1, to_come: 35 }
}

test "a counted click that no pointer made hurries one item" {
  tab = start_order_one()
  tab.fire_event("Hurry", "click")
  wait(2s)
  expect tab.texts(css(".slip")) == ["1 of 8 items"]
}

type Gesture =
  | bare_click
  | enter
  | click
  | tap
  | held_mouse
  | mouse_slid_off
  | mouse_left_page
  | interrupted_finger
  | one_of_two_fingers

// Presses the red button in one of the ways, and leaves the next item on the bench. A press that
// lasts is ended after that item has come, so a second count would ship it.
fn seal_by(tab: BrowserTab, gesture: Gesture) {
  button = "Seal the box"
  match gesture {
    :bare_click => tab.fire_event(button, "click")
    :enter => tab.press_in(button, "enter")
    :click => tab.click(button)
    :tap => tab.tap(button)
    :held_mouse | :mouse_slid_off | :mouse_left_page => begin_press(tab, button, :mouse)
    :interrupted_finger | :one_of_two_fingers => begin_press(tab, button, :finger)
  }

  expect on_bench(tab) == ""
  hurry_in(tab, 1)
  match gesture {
    :bare_click | :enter | :click | :tap => {}
    :held_mouse => tab.pointer_up()
    :mouse_slid_off | :mouse_left_page => {
      tab.point_at(css("main"), if gesture == :mouse_slid_off { 5.0 } else { -5.0 }, 5.0)
      tab.pointer_up()
    }

    :interrupted_finger => tab.cancel_touch()
    :one_of_two_fingers => {
      tab.finger_down(css("h1"), 5.0, 5.0, finger: 2)
      tab.finger_up()
      tab.finger_up(finger: 2)

      // These make no click, which a page can only tell by waiting for one.
      wait(600ms)
    }
  }
}

test "each press ships one box, however it and the one before were made" {
  set_time_limit(120s)
  tab = start_order_one()
  hurry_in(tab, 1)
  first = each(Gesture.all)
  for i, gesture in Gesture.all.flat_map(second => [first, second]) {
    seal_by(tab, gesture)
    expect tally(tab).boxes == i + 1
    expect tab.texts(css(".slip")) == ["1 of 8 items"]
  }
}

test "a click alone counts, straight after the press that ended a pause" {
  tab = start_order_one()
  let_in(tab, 1)
  tab.click("Pause")
  tab.click("Back to work")
  tab.fire_event("Seal the box", "click")
  expect tally(tab) == Counts { air_shipped: 3, boxes: 1, to_come: 35 }
}

test "a finger that's interrupted during a pause doesn't take a later click for its own" {
  tab = start_order_one()
  let_in(tab, 1)
  tab.press("p")
  tab.finger_down(css("dialog h2"), 5.0, 5.0)
  tab.cancel_touch()
  tab.press("p")
  tab.fire_event("Seal the box", "click")
  expect tally(tab) == Counts { air_shipped: 3, boxes: 1, to_come: 35 }
}
