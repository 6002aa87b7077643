import test_tabs { open_tab }

import ./belt { Pace }
import ./test_helpers/playing {
  careless, flawless_week, open_order_one, open_week_one, play, work_day,
}
import ./test_helpers/reading { chosen_pace, order_line }
import ./test_helpers/saves { open_after_days }

with test_tabs

test "a copied link opens at the pace that was played, and leaves the friend's usual one alone" {
  (pace, query) = each(
    (Pace.training, "?order=1&pace=training"),
    (Pace.weekday, "?order=1&pace=weekday"),
    (Pace.black_friday, "?order=1&pace=black_friday"),
  )
  tab = open_order_one()
  tab.set_frame_rate(10)
  tab.click(pace.label)
  tab.click("Start the belt")
  play(tab, careless)
  tab.click("Copy result")
  expect (tab.copied() else "").ends_with(query)

  open_tab("/", browser: "friend").click("Training")
  friend = open_tab("/{query}", browser: "friend")
  expect chosen_pace(friend) == pace.label
  friend.click("Start the belt")
  expect chosen_pace(open_tab("/?order=1", browser: "friend")) == "Training"
}

test "a week that was kept is copied with a line for each day" {
  tab = open_after_days(4, box_sizes: flawless_week[4])
  tab.click("Copy result")
  lines = (tab.copied() else "").lines()
  expect lines.size == 8 and lines[0] == "Seal the Box, week 1, Weekday"
  expect lines[1] == "Mon 🟨🟩🟨🟩🟧🟨🟩🟩🟨🟩🟩 13 air"
  for i, (day, air) in [("Tue", 9), ("Wed", 13), ("Thu", 19), ("Fri", 26)] {
    words = lines[i + 2].split(' ').list()
    expect words[0] == day and words[2..] == ["{air}", "air"]
    expect words[1].char_count() == flawless_week[i + 1].size
  }

  expect lines[6] == "Kept the job with 180 air left"
  expect lines[7].starts_with("http") and lines[7].ends_with("/?week=1&pace=weekday")
}

test "a sacking is copied too, and its link opens the week at the same pace" {
  set_time_limit(120s)
  pace = each(Pace.weekday, Pace.black_friday)
  tab = open_week_one()
  tab.click(pace.label)
  work_day(tab, careless)
  tab.click("Copy result")
  lines = (tab.copied() else "").lines()
  expect lines.size == 4
  expect lines[..3]
    == ["Seal the Box, week 1, {pace.label}", "Mon 🟥🟥🟥🟥🟩 192 air", "Sacked on Monday"]
  expect lines[3].ends_with("/?week=1&pace={pace.name}")

  open_tab("/", browser: "friend").click("Training")
  friend = open_tab("/?week=1&pace={pace.name}", browser: "friend")
  expect order_line(friend).starts_with("Week 1, Monday") and chosen_pace(friend) == pace.label
  friend.click("Start the belt")
  expect chosen_pace(open_tab("/?week=1", browser: "friend")) == "Training"
}
