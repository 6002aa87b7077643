import test_tabs { css, open_tab, wait }

import ./belt { Pace }
import ./playing { careless, chosen_pace, open_order_one, play }

with test_tabs

test "a copied link opens at the pace that was played, and leaves the friend's usual one alone" {
  (pace, query) = each(
    (Pace.training, "?order=1&pace=training"),
    (Pace.weekday, "?order=1&pace=weekday"),
    (Pace.black_friday, "?order=1&pace=black_friday"),
  )
  tab = open_order_one()
  tab.set_frame_rate(10)
  tab.click(pace.label)
  tab.click("Start the belt")
  play(tab, careless)
  tab.click("Copy result")
  expect (tab.copied() else "").ends_with(query)

  open_tab("/", browser: "friend").click("Training")
  friend = open_tab("/{query}", browser: "friend")
  expect chosen_pace(friend) == pace.label
  friend.click("Start the belt")
  expect chosen_pace(open_tab("/?order=1", browser: "friend")) == "Training"
}

test "an unknown pace is ignored" {
  open_tab("/").click("Training")
  for pace in ["fast", "", "Weekday", "1"] {
    expect chosen_pace(open_tab("/?order=1&pace={pace}")) == "Training"
  }
}

test "the player may pick another pace than the link's, and their game keeps it" {
  tab = open_order_one()
  tab.visit("/?order=1&pace=black_friday")
  tab.click("Training")
  tab.click("Start the belt")
  tab.reload()
  tab.click("Back to work")

  // The first item takes 4.2 seconds in Training, and 2 on Black Friday.
  wait(4s)
  expect tab.texts(css(".tally dd"))[2] == "36"
  tab.click("Pause")
  tab.click("Start over")
  expect chosen_pace(tab) == "Training"
}

test "another order keeps the pace that's chosen, and Back to a link brings the link's" {
  tab = open_tab("/?order=1&pace=black_friday")
  tab.click("Today's order")
  expect chosen_pace(tab) == "Black Friday"
  tab.click("Training")
  tab.back()
  expect chosen_pace(tab) == "Black Friday"
}
