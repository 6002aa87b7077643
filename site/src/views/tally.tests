import test_tabs { css }

import ../test_helpers/playing { let_in, open_order_one, open_week_one, start_order_one }
import ../test_helpers/reading { Counts, belt_speed, nothing_packed, tally }

with test_tabs

test "an order's tally has four figures, and a week's has the air that's left before them" {
  figures: List<Text> = [
    "Air shipped", "0", "Boxes", "0", "Items to come", "36", "Belt speed", "1.0×",
  ]
  cells = css(".tally dt, .tally dd")
  expect open_order_one().texts(cells) == figures
  expect open_week_one().texts(cells) == ["Air left", "83"] + figures
}

test "the tally counts what's sealed, and leaves out the open box" {
  tab = start_order_one()
  expect tally(tab) == nothing_packed and belt_speed(tab) == "1.0×"
  let_in(tab, 1)
  tab.click("Seal the box")
  let_in(tab, 1)
  tab.double_click("Seal the box")
  let_in(tab, 3)
  expect tally(tab) == Counts { air_shipped: 5, boxes: 2, to_come: 31 }
    and belt_speed(tab) == "1.1×"
  expect tab.texts(css(".rack [aria-current=true]")) == ["Hatbox 5×5"]
  expect tab.texts(css(".slip")) == ["3 of 8 items"]
}

test "on a narrow phone, a week's air left takes the place of the belt's speed" {
  (order, week) = (open_order_one(), open_week_one())
  for tab in [order, week] { tab.resize(360, 640) }
  expect order.texts(css(".tally dt")) == ["Air shipped", "Boxes", "Items to come", "Belt speed"]
  expect week.texts(css(".tally dt")) == ["Air left", "Air shipped", "Boxes", "Items to come"]
}
