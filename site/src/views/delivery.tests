import test_tabs { css, wait }

import ../playing { careless, play, start_order_one }

with test_tabs

test "someone who never presses gets everything delivered, mostly in Behemoths" {
  tab = start_order_one()
  wait(100s)
  expect tab.texts(css("h2 strong")) == ["192"]
  expect tab.texts(css(".sticker")) == ["48", "42", "42", "60", "0"]
}

test "a late press of Space leaves the result alone, and the order can be tried again" {
  tab = start_order_one()
  play(tab, careless)
  tab.press("space")
  tab.click("Try it again")
  expect tab.texts(css(".tally dd")) == ["0", "0", "36", "1.0×"]
  expect tab.texts(css(".rider text")) == ["3×1", "2×2", "2×1", "5×2", "2×2"]
}
