// A week's mornings, and its days on the belt.
import test_tabs { css, open_tab, wait }

import ../test_helpers/playing {
  click_start_over, flawless_week, hurry_in, let_in, open_week_one, play, work_day,
  work_flawless_days,
}
import ../test_helpers/reading {
  Counts, air_left, chosen_pace, coming_up, on_bench, order_line, tally,
}
import ../test_helpers/saves { open_after_days }

with test_tabs

test "Monday is the week's first order" {
  tab = open_tab("/?week=3")
  expect coming_up(tab) == coming_up(open_tab("/?order=11"))
}

test "Monday explains the week, beside the three examples, and waits" {
  tab = open_week_one()
  wait(10s)
  expect air_left(tab) == "83" and on_bench(tab) == ""
  expect tab.has_text(css(".briefing"), "Each morning grants you some air, and today it's 83.")
  expect tab.texts(css(".primer b")) == ["3 air.", "0 air.", "67 air."]
}

test "each sealed box takes its air off, with a warning below zero, and the belt runs on" {
  tab = open_week_one()
  tab.click("Start the belt")
  hurry_in(tab, 8)
  expect air_left(tab) == "83"
  hurry_in(tab, 1)
  expect air_left(tab) == "35" and tab.count(css(".overdrawn")) == 0
  hurry_in(tab, 8)
  expect air_left(tab) == "−7" and tab.count(css(".overdrawn")) == 1
  let_in(tab, 1)
  expect air_left(tab) == "−7" and tally(tab) == Counts { air_shipped: 90, boxes: 2, to_come: 18 }
}

test "each later morning pictures its swap, shelves the day's cartons and keeps Monday's pace" {
  set_time_limit(120s)
  tab = open_week_one()
  tab.click("Black Friday")
  for day, (name, left, goes, comes, shelf) in [
    (
      "Tuesday",
      "129",
      "Plank 7×2",
      "Drawer 6×3",
      "Tiddler 3×2, Shoebox 4×3, Drawer 6×3, Hatbox 5×5",
    ),
    (
      "Wednesday",
      "163",
      "Shoebox 4×3",
      "Pizza box 4×4",
      "Tiddler 3×2, Pizza box 4×4, Drawer 6×3, Hatbox 5×5",
    ),
    (
      "Thursday",
      "189",
      "Tiddler 3×2",
      "Cube 3×3",
      "Cube 3×3, Pizza box 4×4, Drawer 6×3, Hatbox 5×5",
    ),
    (
      "Friday",
      "206",
      "Hatbox 5×5",
      "Sleeve 10×2",
      "Cube 3×3, Pizza box 4×4, Drawer 6×3, Sleeve 10×2",
    ),
  ] {
    work_day(tab, flawless_week[day])
    tab.click("Next day")
    wait(5s)
    expect order_line(tab) == "Week 1, {name}"
    expect air_left(tab) == left and on_bench(tab) == ""
    expect tab.texts(css(".swap figcaption")) == ["Goes: {goes}", "Comes: {comes}"]
    expect tab.texts(css(".rack li")).join(", ") == "{shelf}, Behemoth 11×8"
    expect tab.count(css(".primer, .segmented")) == 0
    expect tab.is_visible("The pace is Black Friday all week.")
  }

  tab.click("Start the belt")
  hurry_in(tab, 1)
  expect on_bench(tab) == "Cube · 8 air"
  hurry_in(tab, 4)
  expect on_bench(tab) == "Behemoth · 66 air"
  tab.click("Pause")
  click_start_over(tab)
  expect order_line(tab) == "Week 1, Monday · Today's order"
  expect air_left(tab) == "83" and chosen_pace(tab) == "Black Friday"
}

test "from Tuesday the packer says the morning's swap, until the belt starts" {
  (days, words) = each(
    (0, "I'll pack. You say when to seal."),
    (1, "The Drawer replaces the Plank."),
    (2, "The Pizza box replaces the Shoebox."),
    (3, "The Cube replaces the Tiddler."),
    (4, "The Sleeve replaces the Hatbox."),
  )
  tab = open_after_days(days)
  expect tab.texts(css(".remark")) == [words]
  tab.click("Start the belt")
  expect tab.texts(css(".remark")) == ["I'll pack. You say when to seal."]
}

test "the packer, his hints and the best possible go by Tuesday's cartons, but order 2 doesn't" {
  set_time_limit(120s)
  tab = open_week_one()
  tab.click("Training")
  work_flawless_days(tab, 1)
  expect coming_up(tab).starts_with(
    "Coming up: hot sauce, 1 by 2; banana, 3 by 1; dartboard, 3 by 3; doughnut, 2 by 2;"
  )
  tab.click("Start the belt")
  hurry_in(tab, 3)
  expect on_bench(tab) == "Drawer · 4 air" and tab.is_visible("One more: Drawer, 0 air.")
  play(tab, [1] + flawless_week[1][1..])
  expect tab.texts(css(".note dd"))[2] == "9"
  expect tab.has_text(css("q"), "Nobody could have packed it better.")

  tab.visit("/?order=2")
  tab.click("Start the belt")
  hurry_in(tab, 3)
  expect on_bench(tab) == "Hatbox · 11 air"
  play(tab, [5, 8, 8, 8, 4])
  expect tab.texts(css(".note dd"))[2] == "18"
}
