// What an address opens, and the ways to another one.
import test_tabs { open_tab, wait }

import ./test_helpers/playing {
  careless, click_start_over, flawless_week, open_order_one, open_week_one, reload_and_resume,
}
import ./test_helpers/reading { air_left, chosen_pace, coming_up, order_line, tally }
import ./test_helpers/saves { open_after_days }

with test_tabs

test "a link with a nonsense order gives today's" {
  for order in ["", "0", "-4", "duck", "100000000"] {
    expect order_line(open_tab("/?order={order}")) == "Today's order"
  }
}

test "a valid week outranks an order, and its link carries the pace" {
  tab = open_tab("/?week=1&order=7&pace=training")
  expect order_line(tab) == "Week 1, Monday · Today's order" and chosen_pace(tab) == "Training"
  expect coming_up(tab) == coming_up(open_tab("/?order=1"))
  expect chosen_pace(open_tab("/?week=1&pace=fast")) == "Weekday"
}

test "an invalid week is ignored" {
  for week in ["0", "100000", "-1", "", "1.5", "duck"] {
    tab = open_tab("/?week={week}&order=7")
    expect order_line(tab) == "Order 7 · Today's order" and air_left(tab) == ""
  }

  expect order_line(open_tab("/?week=0")) == "Today's order"
}

test "the last week opens" {
  expect coming_up(open_tab("/?week=99999"))
    .starts_with("Coming up: dartboard, 3 by 3; baguette, 5 by 1; lucky die, 1 by 1;")
}

test "an unknown pace is ignored" {
  open_tab("/").click("Training")
  for pace in ["fast", "", "Weekday", "1"] {
    expect chosen_pace(open_tab("/?order=1&pace={pace}")) == "Training"
  }
}

test "the player may pick another pace than the link's, and their game keeps it" {
  tab = open_order_one()
  tab.visit("/?order=1&pace=black_friday")
  tab.click("Training")
  tab.click("Start the belt")
  reload_and_resume(tab)

  // The first item takes 4.2 seconds in Training, and 2 on Black Friday.
  wait(4s)
  expect tally(tab).to_come == 36
  tab.click("Pause")
  click_start_over(tab)
  expect chosen_pace(tab) == "Training"
}

test "another order keeps the pace that's chosen, and Back to a link brings the link's" {
  tab = open_tab("/?order=1&pace=black_friday")
  tab.click("Today's order")
  expect chosen_pace(tab) == "Black Friday"
  tab.click("Training")
  tab.back()
  expect chosen_pace(tab) == "Black Friday"
}

test "\"Work a week\" on an order's start screen opens a random week, at the pace that's chosen" {
  tab = open_order_one()
  tab.visit("/?order=1&pace=training")
  var weeks = Set<Text>()
  for _ in 0..3 {
    tab.click("Work a week")
    number = tab.address().strip_prefix("/?week=") else panic("it's a week's address")
    expect order_line(tab) == "Week {number}, Monday · Today's order"
    expect chosen_pace(tab) == "Training"
    weeks.add(number)
    tab.back()
  }

  expect weeks.size == 3
}

test "the link to today's order leaves the week, and Back returns to it" {
  tab = open_week_one()
  tab.click("Today's order")
  expect order_line(tab) == "Today's order" and air_left(tab) == ""
  tab.back()
  expect order_line(tab) == "Week 1, Monday · Today's order" and air_left(tab) == "83"
}

test "in a week, the link to today's order shows only on Monday morning and at the two endings" {
  set_time_limit(120s)
  cases: List<(Int, List<Int>, Bool)> = [
    (0, [], true),
    (0, [5], false),
    (0, flawless_week[0], false),
    (1, [], false),
    (3, flawless_week[3], false),
    (4, [], false),
    (0, careless, true),
    (4, List.filled(36, 1), true),
    (4, flawless_week[4], true),
  ]
  (days, box_sizes, has_link) = each(cases)
  expect open_after_days(days, box_sizes: box_sizes).is_visible("Today's order") == has_link
}
