// A press in a delivery's first second may have been meant for the red button, so it never throws
// the pile away.
import test_tabs { BrowserTab, becomes_true, css, wait }

import ../test_helpers/playing {
  flawless, hurry_in, just_enough, one_too_many, open_week_one, seal_boxes, start_order_one,
}
import ../test_helpers/pressing { press, ways_to_press }
import ../test_helpers/reading { air_left, order_line }
import ../test_helpers/saves { open_after_days }

with test_tabs

fn shows_pile(tab: BrowserTab) -> Bool { tab.texts(css("h2 strong")) == ["13"] }

test "an early tap at a delivery on a tall phone leaves the pile, and a fresh one tries again" {
  set_time_limit(120s)
  tab = start_order_one()
  tab.resize(390, 844)
  seal_boxes(tab, flawless[..10])
  hurry_in(tab, 4)
  red = tab.bounding_box("Seal the box")
  tab.tap("Seal the box")
  wait(1500ms)

  // Which part of the red button has "Try it again" under it depends on the fonts.
  tab.finger_down(css("main"), red.x + red.width / 2.0, red.y + red.height * each(0.5, 0.9))
  wait(each(0s, 2s))
  tab.finger_up()
  expect shows_pile(tab)
  wait(1s)
  tab.tap("Try it again")
  expect tab.is_visible("Start the belt")
}

// Stops as the delivery appears.
fn deliver_flawlessly() -> BrowserTab {
  tab = start_order_one()
  seal_boxes(tab, flawless)
  expect becomes_true(2s, () => shows_pile(tab))
  tab
}

test "no press that begins in the delivery's first second dismisses it, and the next one does" {
  set_time_limit(120s)
  (button, means) = (each("New order", "Try it again", "Work a week"), each(ways_to_press))
  tab = deliver_flawlessly()
  press(tab, button, means)
  expect shows_pile(tab)
  wait(850ms)
  press(tab, button, means, held_for: 300ms)
  expect shows_pile(tab)
  press(tab, button, means)
  expect tab.is_visible("Start the belt")
  expect (tab.address() == "/?order=1") == (button == "Try it again")
}

test "a finger that was down before the delivery appeared doesn't dismiss it" {
  set_time_limit(120s)
  tab = start_order_one()
  tab.resize(390, 844)
  seal_boxes(tab, flawless)
  red = tab.bounding_box("Seal the box")
  tab.finger_down("Seal the box", red.width / 2.0, red.height * 0.9)
  wait(3s)
  tab.finger_up()
  expect shows_pile(tab)
  wait(1s)
  tab.fire_event("Try it again", "click")
  expect tab.is_visible("Start the belt")
}

test "no press that begins in the first second of a week's delivery leaves it, and the next does" {
  set_time_limit(120s)
  (button, means) = (each("Next day", "New week", "Try the week again"), each(ways_to_press))
  box_sizes = if button == "Next day" { just_enough } else { one_too_many }
  tab = open_after_days(0, box_sizes: box_sizes[..8])
  tab.click("Back to work")
  seal_boxes(tab, box_sizes[8..])
  expect becomes_true(2s, () => tab.is_visible("Time card"))
  press(tab, button, means)
  expect tab.is_visible("Time card")
  wait(850ms)
  press(tab, button, means, held_for: 300ms)
  expect tab.is_visible("Time card")
  press(tab, button, means)
  expect tab.is_visible("Start the belt")
  expect (tab.address() == "/?week=1") == (button != "New week")
  expect order_line(tab).contains("Tuesday") == (button == "Next day")
}

test "an early press on Next day does nothing, and a double click goes on by one day" {
  set_time_limit(120s)
  tab = open_week_one()
  tab.click("Black Friday")
  tab.click("Start the belt")
  seal_boxes(tab, flawless)
  expect becomes_true(2s, () => shows_pile(tab))
  press(tab, "Next day", :mouse, held_for: 2s)
  tab.reload()
  expect shows_pile(tab) and air_left(tab) == "70"
  wait(2s)
  tab.double_click("Next day")
  tab.reload()
  expect order_line(tab) == "Week 1, Tuesday" and air_left(tab) == "129"
  expect tab.is_visible("Start the belt") and tab.is_visible("The pace is Black Friday all week.")
}
