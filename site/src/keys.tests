import test_tabs { wait }

import ./test_helpers/playing { let_in, open_order_one, start_order_one }
import ./test_helpers/reading { Counts, on_bench, tally }

with test_tabs

test "Space starts the belt, and then seals" {
  tab = open_order_one()
  tab.press("space")
  let_in(tab, 1)
  tab.press("space")
  expect tally(tab) == Counts { air_shipped: 3, boxes: 1, to_come: 35 }
}

test "Space still seals after a click on Hurry" {
  tab = start_order_one()
  tab.click("Hurry")
  wait(500ms)
  tab.press("space")
  wait(1s)
  expect tally(tab) == Counts { air_shipped: 3, boxes: 1, to_come: 35 }
}

test "the left arrow hurries one item" {
  tab = start_order_one()
  tab.press("left")
  tab.press("left")
  wait(2s)
  expect on_bench(tab) == "Tiddler · 3 air"
}

test "a pause holds the belt, and the Space that ends it doesn't seal" {
  tab = start_order_one()
  let_in(tab, 1)
  tab.press("p")
  wait(1m)
  expect tab.is_visible("Tea break")
  tab.press("space")
  expect not tab.is_visible("Tea break") and on_bench(tab) == "Tiddler · 3 air"
  let_in(tab, 1)
  expect on_bench(tab) == "Shoebox · 5 air"
}

test "P and Escape each end a pause" {
  tab = start_order_one()
  for key in ["p", "escape"] {
    tab.press("p")
    expect tab.is_visible("Tea break")
    tab.press(key)
    expect not tab.is_visible("Tea break")
  }
}
