import test_tabs { css, wait }

import ../test_helpers/playing { careless, flawless, hurry_in, play, seal_boxes, start_order_one }
import ../test_helpers/reading { belt_speed, nothing_packed, tally }

with test_tabs

test "someone who never presses gets everything delivered, mostly in Behemoths" {
  tab = start_order_one()
  wait(100s)
  expect tab.texts(css("h2 strong")) == ["192"]
  expect tab.texts(css(".sticker")) == ["48", "42", "42", "60", "0"]
}

test "Space at a delivery leaves the result alone, and the order can be tried again" {
  tab = start_order_one()
  play(tab, careless)
  tab.press("space")
  tab.click("Try it again")
  expect tally(tab) == nothing_packed and belt_speed(tab) == "1.0×"
  expect tab.texts(css(".rider text")) == ["3×1", "2×2", "2×1", "5×2", "2×2"]
}

test "careless packing gets one star, and can be compared with the best" {
  tab = start_order_one()
  play(tab, careless)
  expect tab.texts(css(".stars")) == ["★☆☆☆☆"]
  expect tab.texts(css(".note dd"))[..3] == ["5", "1", "13"]
  expect tab.texts(css(".unboxing b")) == ["48 air", "42 air", "42 air", "60 air", "Perfect"]
  expect tab.count(css(".unboxing .piece")) == 36

  tab.click("The best possible")
  expect tab.texts(css(".unboxing b")).join(", ")
    == "2 air, Perfect, 1 air, Perfect, 4 air, 3 air, Perfect, Perfect, 3 air, Perfect, Perfect"
  expect tab.count(css(".delivered")) == 11 and tab.count(css(".unboxing .piece")) == 36
  expect tab.texts(css("h2 strong")) == ["192"]
}

test "the best possible can really be played" {
  tab = start_order_one()
  play(tab, flawless)
  expect tab.texts(css("h2 strong")) == ["13"] and tab.texts(css(".stars")) == ["★★★★★"]
  expect tab.has_text(css("q"), "Nobody could have packed it better.")
}

test "the copied result has a tile for each box, and a link to the order" {
  tab = start_order_one()
  play(tab, careless)
  tab.click("The best possible")
  tab.click("Copy result")
  lines = (tab.copied() else "").lines()
  expect lines[..2] == ["Seal the Box, order 1, Weekday", "🟥🟥🟥🟥🟩 192 air"]
  expect lines[2].starts_with("http") and lines[2].ends_with("/?order=1&pace=weekday")
}

test "the review counts only the air that could have been avoided" {
  tab = start_order_one()

  // This is flawless, except that the sunglasses and the lava lamp travel apart.
  play(tab, flawless[..2] + [1, 1] + flawless[3..])
  expect tab.texts(css("h2 strong")) == ["19"] and tab.texts(css(".stars")) == ["★★★★★"]
  expect tab.texts(css("q")) == ["I shook every box, and barely heard a thing."]
}

test "the packer sees the last box off, and a screen reader is told of the pile and the stars" {
  tab = start_order_one()
  seal_boxes(tab, flawless[..10])
  hurry_in(tab, 4)
  expect tab.texts(css(".remark")) == ["That was the last item."] and belt_speed(tab) == "2.2×"
  tab.press("space")
  expect tab.texts(css(".remark")) == ["That's the lot. To the van!"]
  wait(3s)
  expect tab.name_of(css(".doorstep")) == "A doorstep with a pile of 11 boxes"
  expect tab.name_of(css(".stars")) == "5 out of 5 stars"
  tab.click("Copy result")
  expect tab.is_visible("Copied, with a link to this order.")
}
