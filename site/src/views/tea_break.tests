// The question that comes before a week is started over.
import test_tabs { css, wait }

import ../test_helpers/playing { let_in, open_week_one, seal_boxes }
import ../test_helpers/reading {
  air_left, asks_to_start_over, is_at_start, is_paused_on_friday, order_line, tally,
}
import ../test_helpers/saves { open_friday }

with test_tabs

test "the belt stands still during the question, and Keep it's keys go back to the pause" {
  tab = open_friday()
  for _ in 0..2 { tab.press("p") }
  tab.press_in("Start the week over", "enter")
  for key in ["p", "left", "backspace"] { tab.press(key) }
  wait(1m)
  expect asks_to_start_over(tab) and air_left(tab) == "203"

  // If the key is held, it doesn't go on to end the pause.
  key = each("escape", "enter", "space")
  tab.key_down(key)
  tab.key_repeat(key)
  tab.key_up(key)
  wait(1m)
  expect is_paused_on_friday(tab) and tab.is_focused("Back to work")
  tab.press("p")
  let_in(tab, 1)
  tab.press("enter")
  expect tally(tab).boxes == 3
}

test "the question outlasts a double click and a minute away, and Keep it leaves the week paused" {
  set_time_limit(120s)
  tab = open_friday()
  tab.double_click("Start the week over")
  expect asks_to_start_over(tab)
  tab.hide()
  wait(1m)
  tab.show()
  expect asks_to_start_over(tab)
  tab.double_click("Keep it")
  wait(10s)
  expect is_paused_on_friday(tab)
}

test "going Forward from the question closes it, starts no belt, and keeps the week" {
  tab = open_week_one()
  tab.click("Today's order")
  tab.back()
  tab.click("Start the belt")
  seal_boxes(tab, [5])
  tab.click("Pause")
  tab.click("Start the week over")
  expect asks_to_start_over(tab)
  tab.forward()
  wait(10s)
  expect order_line(tab) == "Today's order"
    and is_at_start(tab)
    and not tab.is_visible(css("dialog"))
  tab.back()
  expect order_line(tab) == "Week 1, Monday"
    and tab.is_visible("Tea break")
    and air_left(tab) == "81"
}
