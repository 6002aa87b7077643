// A press that was meant for the red button never throws the pile away.
import test_tabs { BrowserTab, css, wait }

import ../playing { flawless, hurry_in, seal_boxes, start_order_one }

with test_tabs

fn shows_pile(tab: BrowserTab) -> Bool { tab.texts(css("h2 strong")) == ["13"] }

test "a late tap on a tall phone leaves the pile, and a fresh one tries the order again" {
  set_time_limit(120s)
  tab = start_order_one()
  tab.resize(390, 844)
  seal_boxes(tab, flawless[..10])
  hurry_in(tab, 4)
  red = tab.bounding_box("Seal the box")
  tab.tap("Seal the box")
  wait(1500ms)

  // Which part of the red button has "Try it again" under it depends on the fonts.
  tab.finger_down(css("main"), red.x + red.width / 2.0, red.y + red.height * each(0.5, 0.9))
  wait(each(0s, 2s))
  tab.finger_up()
  expect shows_pile(tab)
  wait(1s)
  tab.tap("Try it again")
  expect tab.is_visible("Start the belt")
}
