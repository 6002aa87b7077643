import test_tabs { css, open_tab }

import ../test_helpers/playing {
  flawless_week, just_enough, one_too_many, open_week_one, work_day, work_flawless_days,
}
import ../test_helpers/reading { air_left, order_line, time_card }

with test_tabs

test "the time card has a row for each day worked" {
  set_time_limit(120s)
  tab = open_week_one()
  work_flawless_days(tab, 4)
  work_day(tab, flawless_week[4])
  expect tab.texts(css(".time-card th")) == ["Day", "Granted", "Shipped", "Left"]
  expect time_card(tab) == [
    "Monday 83 13 70",
    "Tuesday 59 9 120",
    "Wednesday 43 13 150",
    "Thursday 39 19 170",
    "Friday 36 26 180",
  ]
  expect air_left(tab) == "180" and tab.texts(css("h2 strong")) == ["26"]
  expect not tab.is_visible("Next day")
  expect order_line(tab) == "Week 1, Friday · Your best: 80 air · Today's order"
  expect tab.stored(:local, "records") is none
  expect order_line(open_tab("/?order=1")) == "Order 1 · Today's order"
}

test "with nothing left the week goes on, and a day can't be replayed alone" {
  tab = open_week_one()
  work_day(tab, just_enough)
  expect time_card(tab) == ["Monday 83 83 0"] and tab.count(css(".overdrawn")) == 0
  expect tab.texts(css(".delivery button")) == ["Next day"]
  tab.click("Next day")
  expect air_left(tab) == "59"
}

test "a day that ends one square below zero ends the week" {
  tab = open_week_one()
  work_day(tab, one_too_many)
  expect time_card(tab) == ["Monday 83 84 −1"] and not tab.is_visible("Next day")
  tab.click("Try the week again")
  expect air_left(tab) == "83" and tab.is_visible("Start the belt")
}
