// An order's game is dropped when its tab goes to another order or a week.
import test_tabs { wait }

import ../test_helpers/playing {
  careless, let_in, open_order_one, play, seal_boxes, start_order_one,
}
import ../test_helpers/reading { coming_up, is_at_start, is_fresh_monday }

with test_tabs

test "going to another order drops the game for good" {
  tab = start_order_one()
  seal_boxes(tab, [1])
  tab.visit(each("/?order=2", "/"))
  expect is_at_start(tab)
  if each(false, true) { tab.back() } else { tab.visit("/?order=1") }
  expect is_at_start(tab)
}

test "Back and Forward to another order drop the game for good" {
  tab = open_order_one()
  tab.click("Today's order")
  for is_back in [true, false] {
    tab.click("Start the belt")
    seal_boxes(tab, [1])
    if is_back { tab.back() } else { tab.forward() }
    if is_back { tab.forward() } else { tab.back() }
    tab.reload()
    expect is_at_start(tab)
    if is_back { tab.back() }
  }
}

test "an order's game isn't taken for Monday's, and going to a week drops it" {
  tab = start_order_one()
  seal_boxes(tab, [1])
  tab.visit("/?week=1&order=1")
  expect is_fresh_monday(tab)
  tab.visit("/?order=1")
  expect tab.is_visible("Start the belt")
}

test "a new order has other goods, and Back abandons it for the one before" {
  tab = start_order_one()
  first_goods = coming_up(tab)
  play(tab, careless)
  tab.click("New order")
  expect coming_up(tab) != first_goods
  tab.press("space")
  let_in(tab, 2)
  tab.back()
  wait(10s)
  expect coming_up(tab) == first_goods and tab.is_visible("Start the belt")
}
