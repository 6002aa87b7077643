// A week outlasts a trip to another address, until another belt is started in its tab.
import test_tabs { BrowserTab, css, wait }

import ./playing {
  air_left, flawless_week, hurry_in, is_fresh_monday, is_paused_on_friday, on_bench,
  open_after_days, open_friday, order_line, play,
}

with test_tabs

test "Back and Forward keep a Friday, at its own pace" {
  set_time_limit(120s)
  tab = open_friday()
  tab.click("Back to work")
  tab.back()
  expect order_line(tab) == "Order 1 · Today's order" and tab.is_visible("Start the belt")
  tab.reload()
  tab.click("Training")
  tab.forward()
  expect is_paused_on_friday(tab)
  tab.click("Back to work")
  play(tab, flawless_week[4][2..])
  tab.click("Copy result")
  lines = (tab.copied() else "").lines()
  expect lines[0] == "Seal the Box, week 1, Weekday"
    and lines[6] == "Kept the job with 180 air left"
}

test "a look at another week or an order keeps the week, and starting its belt drops it" {
  (away, title) = each(("/?week=2", "Week 2, Monday"), ("/?order=1", "Order 1"))
  tab = open_after_days(1)
  tab.click("Start the belt")
  hurry_in(tab, 7)
  tab.press("backspace")
  tab.visit(away)
  expect order_line(tab).starts_with(title) and tab.is_visible("Start the belt")
  expect tab.is_visible("Take it out")
  tab.visit("/?week=1")
  expect order_line(tab) == "Week 1, Tuesday" and tab.is_visible("Tea break")
  expect air_left(tab) == "129" and on_bench(tab) == "Tiddler · 2 air" and tab.is_visible("Used")

  tab.visit(away)
  tab.click("Start the belt")
  tab.visit("/?week=1")
  expect is_fresh_monday(tab)
}
