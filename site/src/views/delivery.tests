import test_tabs { css, wait }

import ../playing { careless, flawless, play, start_order_one }

with test_tabs

test "someone who never presses gets everything delivered, mostly in Behemoths" {
  tab = start_order_one()
  wait(100s)
  expect tab.texts(css("h2 strong")) == ["192"]
  expect tab.texts(css(".sticker")) == ["48", "42", "42", "60", "0"]
}

test "a late press of Space leaves the result alone, and the order can be tried again" {
  tab = start_order_one()
  play(tab, careless)
  tab.press("space")
  tab.click("Try it again")
  expect tab.texts(css(".tally dd")) == ["0", "0", "36", "1.0×"]
  expect tab.texts(css(".rider text")) == ["3×1", "2×2", "2×1", "5×2", "2×2"]
}

test "careless packing gets one star, and can be compared with the best" {
  tab = start_order_one()
  play(tab, careless)
  expect tab.texts(css(".stars")) == ["★☆☆☆☆"]
  expect tab.texts(css(".note dd"))[..3] == ["5", "1", "13"]
  expect tab.texts(css(".unboxing b")) == ["48 air", "42 air", "42 air", "60 air", "Perfect"]
  expect tab.count(css(".unboxing .piece")) == 36

  tab.click("The best possible")
  expect tab.texts(css(".unboxing b")).join(", ")
    == "2 air, Perfect, 1 air, Perfect, 4 air, 3 air, Perfect, Perfect, 3 air, Perfect, Perfect"
  expect tab.count(css(".delivered")) == 11 and tab.count(css(".unboxing .piece")) == 36
  expect tab.texts(css("h2 strong")) == ["192"]
}

test "the best possible can really be played" {
  tab = start_order_one()
  play(tab, flawless)
  expect tab.texts(css("h2 strong")) == ["13"] and tab.texts(css(".stars")) == ["★★★★★"]
  expect tab.has_text(css("q"), "Nobody could have packed it better.")
}
