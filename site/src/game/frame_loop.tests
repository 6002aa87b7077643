// How the belt keeps time, and when it stops.
import test_tabs { becomes_true, css, wait }

import ../test_helpers/playing { hurry_in, let_in, start_order_one }
import ../test_helpers/reading { Counts, on_bench, tally }

with test_tabs

test "a stalled browser stalls the belt, so the player still has every chance to seal" {
  tab = start_order_one()
  let_in(tab, 1)

  // The second item is 3.25 seconds away, and each of these frames counts for a tenth of one.
  tab.set_frame_rate(1)
  wait(30s)
  expect on_bench(tab) == "Tiddler · 3 air"
  tab.press("space")
  wait(4s)
  expect tally(tab) == Counts { air_shipped: 3, boxes: 1, to_come: 34 }
}

test "the belt keeps the same time on a slow screen and a fast one" {
  tab = start_order_one()
  tab.set_frame_rate(each(10, 60, 144))

  // The second item arrives after 3.3 and then 3.25 seconds.
  wait(6400ms)
  expect tab.texts(css(".slip")) == ["1 of 8 items"]
  wait(400ms)
  expect tab.texts(css(".slip")) == ["2 of 8 items"]
}

test "leaving the tab pauses the game" {
  tab = start_order_one()
  tab.hide()
  wait(1m)
  tab.show()
  wait(10s)
  tab.click("Back to work")
  expect on_bench(tab) == ""
}

test "nothing can pause the last box on its way to the door" {
  tab = start_order_one()
  hurry_in(tab, 36)
  tab.press("space")
  tab.press("p")
  wait(2s)
  expect tab.texts(css("h2 strong")) == ["192"]
}

test "a pause keeps the wait for the next item where it was, and keeps a hurry" {
  tab = start_order_one()
  wait(3s)
  tab.press("p")
  wait(1m)
  expect on_bench(tab) == ""
  tab.click("Back to work")
  expect becomes_true(700ms, () => on_bench(tab) == "Tiddler · 3 air")

  tab.press("left")
  tab.press("p")
  wait(1m)
  expect on_bench(tab) == "Tiddler · 3 air"
  tab.click("Back to work")
  expect becomes_true(600ms, () => on_bench(tab) == "Shoebox · 5 air")
}
