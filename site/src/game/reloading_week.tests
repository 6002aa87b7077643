// A week outlasts a reload of its own tab.
import test_tabs { css, open_tab, wait }

import ../test_helpers/playing {
  careless, click_start_over, flawless, flawless_week, hurry_in, just_enough, one_too_many,
  open_week_one, reload_and_resume, seal_boxes, work_day, work_flawless_days,
}
import ../test_helpers/reading {
  Counts, air_left, chosen_pace, is_fresh_monday, on_bench, order_line, tally, time_card,
}
import ../test_helpers/saves { open_after_days, reload_with, saved_week }

with test_tabs

test "a week comes back at a delivery, in the morning and under way, until it's started over" {
  set_time_limit(120s)
  tab = open_week_one()
  tab.click("Black Friday")
  work_day(tab, flawless)
  open_tab("/").click("Training")
  tab.reload()
  expect air_left(tab) == "70" and time_card(tab) == ["Monday 83 13 70"]
  wait(2s)
  tab.click("Next day")
  tab.reload()
  expect order_line(tab) == "Week 1, Tuesday" and air_left(tab) == "129"
  expect tab.is_visible("Start the belt") and tab.count(css(".segmented")) == 0

  tab.click("Start the belt")
  seal_boxes(tab, [1])
  tab.reload()
  expect tab.is_visible("Tea break")
    and air_left(tab) == "125"
    and tally(tab) == Counts { air_shipped: 4, boxes: 1, to_come: 35 }
  expect is_fresh_monday(open_tab("/?week=1"))

  // The second item takes just under 2 seconds on Black Friday, and over 3 at the other paces.
  tab.click("Back to work")
  wait(2200ms)
  expect tally(tab).to_come == 34
  tab.click("Pause")
  click_start_over(tab)
  expect is_fresh_monday(tab) and chosen_pace(tab) == "Black Friday"
  tab.reload()
  expect is_fresh_monday(tab)
}

test "a reload at every turn of a week counts each day once" {
  set_time_limit(720s)
  tab = open_week_one()
  for day, box_sizes in flawless_week {
    tab.reload()
    expect air_left(tab) == ["83", "129", "163", "189", "206"][day]
    tab.click("Start the belt")
    for size in box_sizes {
      hurry_in(tab, size)
      shown = (air_left(tab), on_bench(tab))
      reload_and_resume(tab)
      expect (air_left(tab), on_bench(tab)) == shown
      tab.press("space")
    }

    tab.reload()
    wait(2s)
    if day < 4 { tab.click("Next day") }
  }

  expect time_card(tab) == [
    "Monday 83 13 70",
    "Tuesday 59 9 120",
    "Wednesday 43 13 150",
    "Thursday 39 19 170",
    "Friday 36 26 180",
  ]
}

test "a sacking outlasts a reload" {
  tab = open_week_one()
  work_day(tab, careless)
  tab.reload()
  expect time_card(tab) == ["Monday 83 192 −109"] and not tab.is_visible("Next day")
}

test "a tab stores a week in just this form, and opens it again" {
  set_time_limit(120s)
  saved = `{"week":1,"pace":"black_friday","earlier_days":[[5,1,2,5,3,1,3,3,2,7,4]],`
    + `"is_morning":false,"box_sizes":[6],"on_bench":1,"has_taken_out":true}`
  tab = open_week_one()
  tab.click("Black Friday")
  work_flawless_days(tab, 1)
  tab.click("Start the belt")
  hurry_in(tab, 7)
  tab.press("backspace")
  expect tab.stored(:session, "game") == saved

  other = open_week_one()
  reload_with(other, saved)
  expect order_line(other) == "Week 1, Tuesday" and other.is_visible("Tea break")
  expect air_left(other) == "129"
    and on_bench(other) == "Tiddler · 2 air"
    and other.is_visible("Used")
}

test "a saved week that can't be read, or that no play could give, means a fresh Monday" {
  tab = open_week_one()
  saved = saved_week([just_enough], [4])
  reload_with(tab, saved)
  expect air_left(tab) == "59" and tab.is_visible("Tea break")
  for damaged in [
    saved[..40],
    saved.replace("weekday", "sunday"),
    saved.replace(`"week":1`, `"week":0`),
    saved.replace(`"is_morning":false`, `"is_morning":true`),
    saved_week([flawless], []).replace(`"on_bench":0`, `"on_bench":1`),
    saved_week([one_too_many], []),
    saved_week([one_too_many, flawless_week[1]], [1]),
    saved_week([flawless[..10]], []),
    saved_week([[]], []),
    saved_week([flawless], [9]),
    saved_week([flawless + [1]], []),
    saved_week(flawless_week, []),
  ] {
    reload_with(tab, damaged)
    expect is_fresh_monday(tab)
  }
}

test "if the browser won't save the next morning, the week goes on, and a reload starts afresh" {
  tab = open_after_days(1, box_sizes: flawless_week[1])
  wait(2s)
  tab.set_storage_full(true)
  tab.click("Next day")
  expect air_left(tab) == "163"
  tab.reload()
  expect is_fresh_monday(tab)
}

test "random clicks, keys and reloads never break a week" {
  set_time_limit(120s)
  tab = open_after_days(1, box_sizes: each(List<Int>(), flawless_week[1]))
  wait(2s)
  tab.run_random_steps(30)
}
