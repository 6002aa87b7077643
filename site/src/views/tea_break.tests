// One slip in a pause never throws a game away.
import test_tabs { BrowserTab, css, wait }

import ../playing {
  is_fresh_monday, is_paused_on_friday, let_in, open_friday, press_for, seal_boxes, start_order_one,
}

with test_tabs

const question = "Throw away this week?"

test "a week is thrown away only after a question, and a second to read it" {
  set_time_limit(120s)
  tab = open_friday()
  tab.tap("Start the week over")
  expect tab.is_visible(question) and tab.is_focused("Keep it")
  wait(300ms)
  press_for(tab, "Throw it away", :finger, 2s)
  tab.tap("Keep it")
  expect is_paused_on_friday(tab)

  wait(1s)
  tab.tap("Start the week over")
  tab.reload()
  expect is_paused_on_friday(tab)

  tab.tap("Start the week over")
  wait(2s)
  tab.tap("Throw it away")
  expect is_fresh_monday(tab)
  tab.reload()
  expect is_fresh_monday(tab)
}

test "an order isn't started over by a tap that comes just after an unasked pause" {
  set_time_limit(120s)
  tab = start_order_one()
  seal_boxes(tab, [5])
  let_in(tab, 1)
  tab.hide()
  wait(each(0s, 1m))
  tab.show()
  wait(250ms)
  tab.tap("Start over")
  expect tab.is_visible("Tea break") and tab.texts(css(".tally dd"))[0] == "2"
  wait(2s)
  tab.tap("Start over")
  expect tab.is_visible("Start the belt")
}
