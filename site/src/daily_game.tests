// Which unfinished games come back at the address with no number, on a later day.
// A test's clock starts on 1 March 2027, at 09:00 UTC.
import test_tabs { BrowserTab, wait }

import ./test_helpers/playing { open_at, seal_boxes }
import ./test_helpers/reading { order_line, tally }

with test_tabs

// Starts or resumes the belt, ships a box, and pauses.
fn ship_a_box(tab: BrowserTab) {
  tab.press("space")
  seal_boxes(tab, [2])
  tab.press("p")
}

// The order whose game is paused, with its boxes and items to come, or none at a start screen.
fn paused_game(tab: BrowserTab) -> Text? {
  if not tab.is_visible("Tea break") { return none }
  counts = tally(tab)
  "{order_line(tab)}: {counts.boxes} shipped, {counts.to_come} to come"
}

type Way = new_load | link | link_and_back | link_opened_early | before_the_page_knows_the_date

// Stops at the start screen of 2 March's order, on that day.
fn come_on_march_second(way: Way) -> BrowserTab {
  is_early = way is :link_opened_early | :before_the_page_knows_the_date
  tab = open_at(if is_early { "/?order=20270302" } else { "/?order=1" })
  if way == :before_the_page_knows_the_date {
    wait(14h + 59m + 50s)
    tab.reload()  // So that its next check of the date is 50 seconds after midnight.
    wait(20s)
    return tab
  }

  wait(16h)
  if way == :new_load { tab.visit("/") }
  if way is :link | :link_and_back { tab.click("Today's order") }
  if way == :link_and_back {
    tab.back()
    tab.forward()
  }

  tab
}

test "a game that was begun on its own day comes back, however it was reached and played on" {
  set_time_limit(120s)
  tab = come_on_march_second(each(Way.all))
  ship_a_box(tab)
  wait(24h)
  if each(false, true) { tab.reload() }
  ship_a_box(tab)
  tab.visit("/")
  expect paused_game(tab) == "Order 20270302: 2 shipped, 32 to come"
}

test "it comes back when Back leads to that address, too" {
  set_time_limit(120s)
  tab = open_at("/")
  wait(16h)
  tab.click("Today's order")
  ship_a_box(tab)
  (later, title) = each((0s, "Today's order"), (24h, "Order 20270302"))
  wait(later)
  tab.back()
  expect tab.address() == "/" and paused_game(tab) == "{title}: 1 shipped, 34 to come"
  tab.reload()
  expect paused_game(tab) == "{title}: 1 shipped, 34 to come"
}

test "on another day, a game comes back just if its page had opened with that order as today's" {
  set_time_limit(120s)
  (address, expected) = each(
    ("/", some("Order 20270301: 2 shipped, 32 to come")),
    ("/?order=20270301", some("Order 20270301: 2 shipped, 32 to come")),
    ("/?order=20270228", none),
    ("/?order=20270303", none),
    ("/?order=1", none),
  )
  tab = open_at(address)
  wait(16h)
  ship_a_box(tab)
  wait(24h)
  ship_a_box(tab)
  wait(24h)
  tab.visit("/")
  expect paused_game(tab) == expected
  expect (order_line(tab) == "Today's order") == (expected is none)
}

test "a game from an old link isn't taken for the daily one that the page had before" {
  tab = open_at("/?order=20270228")
  tab.click("Today's order")
  ship_a_box(tab)
  tab.back()
  ship_a_box(tab)
  tab.visit("/")
  expect order_line(tab) == "Today's order" and paused_game(tab) is none
}
