import test_tabs { css }

import ./playing { let_in, on_bench, open_order_one, start_order_one }

with test_tabs

test "the sound stays off once it's turned off" {
  tab = open_order_one()
  tab.reload()
  expect tab.is_visible("Turn the sound on")
}

test "every sound plays without a fault, and Space goes on sealing after the button is used" {
  tab = start_order_one()
  tab.click("Turn the sound on")
  let_in(tab, 1)
  tab.press("space")
  expect tab.texts(css(".cost")) == ["+3 air"]
  let_in(tab, 2)
  tab.press("space")
  expect tab.texts(css(".cost")) == ["Perfect!"]
  let_in(tab, 3)
  expect on_bench(tab) == "Behemoth · 62 air" and tab.is_visible("Turn the sound off")
}
