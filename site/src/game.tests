// The player's moves. Sealing is in app.tests, and "Take it out" in views/take_out_button.tests.
import test_tabs { css, open_tab, wait }

import ./test_helpers/playing { click_start_over, let_in, open_order_one, start_order_one }
import ./test_helpers/reading { belt_speed, chosen_pace, nothing_packed, on_bench, tally }

with test_tabs

test "the pace is remembered, and another tab's choice doesn't change a game" {
  tab = open_order_one()
  tab.click("Black Friday")
  tab.reload()
  expect chosen_pace(tab) == "Black Friday"
  open_tab("/").click("Training")
  tab.click("Start the belt")
  wait(4100ms)
  expect tab.texts(css(".slip")) == ["2 of 8 items"]
}

test "starting over puts everything back on the belt" {
  tab = start_order_one()
  let_in(tab, 1)
  tab.press("space")
  let_in(tab, 1)
  tab.click("Pause")
  click_start_over(tab)
  wait(10s)
  expect tally(tab) == nothing_packed and belt_speed(tab) == "1.0×" and on_bench(tab) == ""
}
