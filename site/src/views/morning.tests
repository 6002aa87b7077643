// A week's mornings, and its days on the belt.
import test_tabs { css, open_tab, wait }

import ../playing {
  air_left, chosen_pace, coming_up, hurry_in, let_in, on_bench, open_week_one, order_line,
}

with test_tabs

test "a valid week outranks an order, and its link carries the pace" {
  tab = open_tab("/?week=1&order=7&pace=training")
  expect order_line(tab) == "Week 1, Monday · Today's order" and chosen_pace(tab) == "Training"
  expect coming_up(tab) == coming_up(open_tab("/?order=1"))
  expect chosen_pace(open_tab("/?week=1&pace=fast")) == "Weekday"
}

test "an invalid week is ignored" {
  for week in ["0", "100000", "-1", "", "1.5", "duck"] {
    tab = open_tab("/?week={week}&order=7")
    expect order_line(tab) == "Order 7 · Today's order" and air_left(tab) == ""
  }

  expect order_line(open_tab("/?week=0")) == "Today's order"
}

test "the last week opens" {
  expect coming_up(open_tab("/?week=99999"))
    .starts_with("Coming up: dartboard, 3 by 3; baguette, 5 by 1; lucky die, 1 by 1;")
}

test "Monday explains the week, beside the three examples, and waits" {
  tab = open_week_one()
  wait(10s)
  expect air_left(tab) == "83" and on_bench(tab) == ""
  expect tab.has_text(css(".briefing"), "Each morning grants you some air, and today it's 83.")
  expect tab.texts(css(".primer b")) == ["3 air.", "0 air.", "67 air."]
}

test "each sealed box takes its air off, with a warning below zero, and the belt runs on" {
  tab = open_week_one()
  tab.click("Start the belt")
  hurry_in(tab, 8)
  expect air_left(tab) == "83"
  hurry_in(tab, 1)
  expect air_left(tab) == "35" and tab.count(css(".overdrawn")) == 0
  hurry_in(tab, 8)
  expect air_left(tab) == "−7" and tab.count(css(".overdrawn")) == 1
  let_in(tab, 1)
  expect tab.texts(css(".tally dd"))[..4] == ["−7", "90", "2", "18"]
}

test "the link to today's order leaves the week, and Back returns to it" {
  tab = open_week_one()
  tab.click("Today's order")
  expect order_line(tab) == "Today's order" and air_left(tab) == ""
  tab.back()
  expect order_line(tab) == "Week 1, Monday · Today's order" and air_left(tab) == "83"
}
