// A press in the first second of a pause, or of its question, never throws a game away.
import test_tabs { BrowserTab, css, wait }

import ../test_helpers/playing { let_in, seal_boxes, start_order_one }
import ../test_helpers/pressing { pointers, press, ways_to_press }
import ../test_helpers/reading { asks_to_start_over, is_fresh_monday, is_paused_on_friday, tally }
import ../test_helpers/saves { open_friday }

with test_tabs

test "a week is thrown away only after a question, and a second to read it" {
  set_time_limit(120s)
  tab = open_friday()
  tab.tap("Start the week over")
  expect asks_to_start_over(tab) and tab.is_focused("Keep it")
  wait(300ms)
  press(tab, "Throw it away", :finger, held_for: 2s)
  tab.tap("Keep it")
  expect is_paused_on_friday(tab)

  wait(1s)
  tab.tap("Start the week over")
  tab.reload()
  expect is_paused_on_friday(tab)

  tab.tap("Start the week over")
  wait(2s)
  tab.tap("Throw it away")
  expect is_fresh_monday(tab)
  tab.reload()
  expect is_fresh_monday(tab)
}

test "an order isn't started over by a tap that comes just after an unasked pause" {
  set_time_limit(120s)
  tab = start_order_one()
  seal_boxes(tab, [5])
  let_in(tab, 1)
  tab.hide()
  wait(each(0s, 1m))
  tab.show()
  wait(250ms)
  tab.tap("Start over")
  expect tab.is_visible("Tea break") and tally(tab).air_shipped == 2
  wait(2s)
  tab.tap("Start over")
  expect tab.is_visible("Start the belt")
}

type Screen = order_pause | week_pause | week_question

// Two boxes have been sealed, and the screen has only just appeared.
fn bring_up(screen: Screen) -> BrowserTab {
  tab = if screen == :order_pause { start_order_one() } else { open_friday() }
  if screen == :order_pause { seal_boxes(tab, [1, 1]) } else { tab.press("p") }
  tab.press("p")
  if screen == :week_question { tab.press_in("Start the week over", "enter") }
  tab
}

test "no press that begins in a dialog's first second loses the game, whatever its button" {
  set_time_limit(120s)
  (screen, means) = (each(Screen.all), each(ways_to_press))
  tab = bring_up(screen)
  for button in tab.texts(css("dialog button")) {
    wait(850ms)
    press(tab, button, means, held_for: 1500ms)
    tab.reload()
    expect tally(tab).boxes == 2
    if screen == :week_question { tab.press_in("Start the week over", "enter") }
  }
}

test "after a dialog's first second, any kind of press starts an order over or throws a week away" {
  set_time_limit(120s)
  (screen, button) = each((Screen.order_pause, "Start over"), (:week_question, "Throw it away"))
  tab = bring_up(screen)
  wait(1150ms)
  press(tab, button, each(ways_to_press))
  expect tab.is_visible("Start the belt")
  tab.reload()
  expect tally(tab).boxes == 0
}

test "each asking of the question about a week has a first second of its own" {
  tab = bring_up(:week_question)
  wait(2s)
  tab.press("escape")
  tab.press_in("Start the week over", "enter")
  tab.press_in("Throw it away", "enter")
  expect asks_to_start_over(tab)
}

test "an early press leaves the focus alone, so that Space then does no harm" {
  set_time_limit(120s)
  (screen, button) = each((Screen.order_pause, "Start over"), (:week_question, "Throw it away"))
  tab = bring_up(screen)
  press(tab, button, each(pointers))
  wait(2s)
  tab.press("space")
  tab.reload()
  expect tally(tab).boxes == 2
}
