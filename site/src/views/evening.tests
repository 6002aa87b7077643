import test_tabs { css, open_tab, wait }

import ../test_helpers/playing {
  careless, flawless_week, just_enough, one_too_many, open_week_one, work_day, work_flawless_days,
}
import ../test_helpers/reading { air_left, order_line, time_card }
import ../test_helpers/saves { open_after_days }

with test_tabs

test "the time card has a row for each day worked" {
  set_time_limit(120s)
  tab = open_week_one()
  work_flawless_days(tab, 4)
  work_day(tab, flawless_week[4])
  expect tab.texts(css(".time-card th")) == ["Day", "Granted", "Shipped", "Left"]
  expect time_card(tab) == [
    "Monday 83 13 70",
    "Tuesday 59 9 120",
    "Wednesday 43 13 150",
    "Thursday 39 19 170",
    "Friday 36 26 180",
  ]
  expect air_left(tab) == "180" and tab.texts(css("h2 strong")) == ["26"]
  expect not tab.is_visible("Next day")
  expect order_line(tab) == "Week 1, Friday · Your best: 80 air · Today's order"
  expect tab.stored(:local, "records") is none
  expect order_line(open_tab("/?order=1")) == "Order 1 · Today's order"
}

test "with nothing left the week goes on, and a day can't be replayed alone" {
  tab = open_week_one()
  work_day(tab, just_enough)
  expect time_card(tab) == ["Monday 83 83 0"] and tab.count(css(".overdrawn")) == 0
  expect tab.texts(css(".delivery button")) == ["Next day"]
  tab.click("Next day")
  expect air_left(tab) == "59"
}

test "with one square less it doesn't" {
  tab = open_week_one()
  work_day(tab, one_too_many)
  expect time_card(tab) == ["Monday 83 84 −1"] and not tab.is_visible("Next day")
  tab.click("Try the week again")
  expect air_left(tab) == "83" and tab.is_visible("Start the belt")
}

test "a week's best is the least air that kept the job, for that week and pace alone" {
  set_time_limit(120s)
  careless_friday = open_after_days(4)
  work_day(careless_friday, careless)
  expect time_card(careless_friday)[4] == "Friday 36 196 10"
  expect order_line(careless_friday) == "Week 1, Friday · Your best: 250 air · Today's order"

  _ = open_after_days(4, box_sizes: flawless_week[4])
  tab = open_after_days(4, box_sizes: careless)
  wait(2s)
  tab.click("Try the week again")
  expect order_line(tab) == "Week 1, Monday · Your best: 80 air · Today's order"
  tab.click("Training")
  expect order_line(tab) == "Week 1, Monday · Today's order"
  expect order_line(open_tab("/?week=2&pace=weekday")) == "Week 2, Monday · Today's order"
}

test "a sacking sets no record, even on Friday, and nor does a day on the way" {
  set_time_limit(120s)
  (days, box_sizes, last_row) = each(
    (0, careless, "Monday 83 192 −109"),
    (3, flawless_week[3], "Thursday 39 19 170"),
    (4, List.filled(36, 1), "Friday 36 230 −24"),
  )
  tab = open_after_days(days)
  work_day(tab, box_sizes)
  tab.reload()
  expect time_card(tab).last() == last_row and not order_line(tab).contains("Your best")
  expect tab.stored(:local, "week_records") is none and tab.stored(:local, "records") is none
}

test "an order's record isn't shown as a week's" {
  tab = open_tab("/?order=1")
  tab.store(:local, "records", `{"least_air":{"1 weekday":13}}`)
  expect order_line(tab) == "Order 1 · Your best: 13 air · Today's order"
  tab.visit("/?week=1&order=1")
  expect order_line(tab) == "Week 1, Monday · Today's order"
}
