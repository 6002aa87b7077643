// "Your best", for an order and for a week.
import test_tabs { BrowserTab, css, open_tab, wait }

import ./belt { Pace }
import ./test_helpers/playing {
  careless, flawless, flawless_week, open_order_one, open_week_one, play, seal_boxes, start_at,
  start_order_one, work_day,
}
import ./test_helpers/reading { order_line, time_card }
import ./test_helpers/saves { open_after_days, reload_with, saved_week }

with test_tabs

test "the best score is kept for its own order and pace, through a worse game and a reload" {
  tab = start_order_one()
  play(tab, flawless)
  tab.click("Try it again")
  tab.click("Start the belt")
  play(tab, careless)
  tab.reload()
  expect order_line(tab) == "Order 1 · Your best: 13 air · Today's order"
  wait(2s)
  tab.click("Try it again")
  tab.click("Training")
  expect order_line(tab) == "Order 1 · Today's order"
  tab.click("Weekday")
  tab.click("Today's order")
  expect order_line(tab) == "Today's order"
}

test "a finished game that comes back puts its score in the records, if it isn't there" {
  tab = start_order_one()
  seal_boxes(tab, flawless)
  tab.store(:local, "records", none)
  tab.reload()
  expect order_line(tab).contains("Your best: 13 air")
}

test "three tabs that finish together each keep their record" {
  set_time_limit(120s)
  tabs = [start_order_one(), start_at("/?order=2"), start_at("/?order=3")]
  wait(100s)
  for i, tab in tabs {
    air = tab.texts(css("h2 strong"))[0]
    tab.reload()
    expect order_line(tab) == "Order {i + 1} · Your best: {air} air · Today's order"
  }
}

test "a game is delivered even if what's stored is damaged, or nothing more can be" {
  tab = open_order_one()
  if each(false, true) {
    tab.set_storage_full(true)
  } else {
    tab.store(:local, "records", "[oops")
    tab.store(:local, "pace", `"sunday"`)
    tab.reload()
  }

  tab.set_frame_rate(10)
  tab.click("Start the belt")
  play(tab, careless)
  expect tab.texts(css("h2 strong")) == ["192"]
}

test "a week's best is the least air that kept the job, for that week and pace alone" {
  set_time_limit(120s)
  careless_friday = open_after_days(4)
  work_day(careless_friday, careless)
  expect time_card(careless_friday)[4] == "Friday 36 196 10"
  expect order_line(careless_friday) == "Week 1, Friday · Your best: 250 air · Today's order"

  _ = open_after_days(4, box_sizes: flawless_week[4])
  tab = open_after_days(4, box_sizes: careless)
  wait(2s)
  tab.click("Try the week again")
  expect order_line(tab) == "Week 1, Monday · Your best: 80 air · Today's order"
  tab.click("Training")
  expect order_line(tab) == "Week 1, Monday · Today's order"
  expect order_line(open_tab("/?week=2&pace=weekday")) == "Week 2, Monday · Today's order"
}

test "a sacking sets no record, even on Friday, and nor does a day on the way" {
  set_time_limit(120s)
  (days, box_sizes, last_row) = each(
    (0, careless, "Monday 83 192 −109"),
    (3, flawless_week[3], "Thursday 39 19 170"),
    (4, List.filled(36, 1), "Friday 36 230 −24"),
  )
  tab = open_after_days(days)
  work_day(tab, box_sizes)
  tab.reload()
  expect time_card(tab).last() == last_row and not order_line(tab).contains("Your best")
  expect tab.stored(:local, "week_records") is none and tab.stored(:local, "records") is none
}

test "an order's record isn't shown as a week's" {
  tab = open_tab("/?order=1")
  tab.store(:local, "records", `{"least_air":{"1 weekday":13}}`)
  expect order_line(tab) == "Order 1 · Your best: 13 air · Today's order"
  tab.visit("/?week=1&order=1")
  expect order_line(tab) == "Week 1, Monday · Today's order"
}

test "three tabs that finish a week together each keep their own time card and record" {
  set_time_limit(120s)
  var tabs = List<BrowserTab>()
  for pace in Pace.all {
    tab = open_week_one()
    reload_with(tab, saved_week(flawless_week[..4], [8, 8, 8, 8]).replace("weekday", pace.name))
    tabs.push(tab)
  }

  for tab in tabs { tab.click("Back to work") }
  wait(20s)
  for tab in tabs {
    tab.reload()
    expect time_card(tab)[4] == "Friday 36 196 10"
    expect order_line(tab) == "Week 1, Friday · Your best: 250 air · Today's order"
  }

  for pace in Pace.all {
    expect order_line(open_tab("/?week=1&pace={pace.name}")).contains("Your best: 250 air")
  }
}
