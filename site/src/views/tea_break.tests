// The question that comes before a week is started over.
import test_tabs { wait }

import ../test_helpers/playing { let_in }
import ../test_helpers/reading { air_left, asks_to_start_over, is_paused_on_friday, tally }
import ../test_helpers/saves { open_friday }

with test_tabs

test "the belt stands still during the question, and Keep it's keys go back to the pause" {
  tab = open_friday()
  for _ in 0..2 { tab.press("p") }
  tab.press_in("Start the week over", "enter")
  for key in ["p", "left", "backspace"] { tab.press(key) }
  wait(1m)
  expect asks_to_start_over(tab) and air_left(tab) == "203"

  // If the key is held, it doesn't go on to end the pause.
  key = each("escape", "enter", "space")
  tab.key_down(key)
  tab.key_repeat(key)
  tab.key_up(key)
  wait(1m)
  expect is_paused_on_friday(tab) and tab.is_focused("Back to work")
  tab.press("p")
  let_in(tab, 1)
  tab.press("enter")
  expect tally(tab).boxes == 3
}
