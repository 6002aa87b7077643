// Today's order, and which unfinished games come back in its place on a later day. A test's clock
// starts on 1 March 2027, at 09:00 UTC.
import test_tabs { BrowserTab, css, open_blank_tab, open_tab, wait }

import ./test_helpers/playing {
  careless, click_start_over, open_at, reload_and_resume, seal_boxes, start_at,
}
import ./test_helpers/reading { coming_up, is_at_start, order_line, tally }
import ./test_helpers/saves { reload_with }

with test_tabs

fn open_in_zone(zone: Str) -> BrowserTab {
  tab = open_blank_tab(browser: zone)
  tab.set_time_zone(zone)
  tab.visit("/")
  tab
}

fn shows_order(tab: BrowserTab, number: Int) -> Bool {
  coming_up(tab) == coming_up(open_tab("/?order={number}", browser: "friend"))
}

test "the daily order goes by the date on which the page is loaded" {
  tab = open_tab("/")
  expect shows_order(tab, 20270301)
  wait(14h)
  tab.reload()
  expect shows_order(tab, 20270301)

  // Midnight doesn't take an order away from someone who's looking at it.
  wait(2h)
  expect shows_order(tab, 20270301)
  tab.reload()
  expect shows_order(tab, 20270302) and not shows_order(tab, 20270301)
}

test "a tab that's left open overnight stops calling its order today's" {
  tab = open_tab("/")
  wait(24h)
  expect order_line(tab) == "Order 20270301 · Today's order"
  tab.click("Today's order")
  expect shows_order(tab, 20270302) and order_line(tab) == "Today's order"
}

test "however long a tab has been open, today's order is the one that a new visitor gets" {
  set_time_limit(120s)
  tab = open_tab(each("/", "/?order=1", "/?order=20270301", "/?order=20270302"))
  goods = coming_up(tab)
  is_hidden = each(false, true)
  if is_hidden { tab.hide() }

  // These end just before midnight, just after it, and two days later.
  wait(each(14h + 58m, 15h + 1m, 64h))
  if is_hidden { tab.show() }
  expect coming_up(tab) == goods

  if tab.count(css("hgroup a")) == 1 { tab.click("Today's order") }
  expect order_line(tab) == "Today's order"
  expect coming_up(tab) == coming_up(open_tab("/", browser: "friend"))
}

test "coming back to a tab checks the date at once" {
  tab = open_tab("/")
  wait(14h + 59m + 50s)
  tab.reload()  // So that its next regular check is 50 seconds after midnight.
  tab.hide()
  wait(20s)
  tab.show()
  expect order_line(tab) == "Order 20270301 · Today's order"
}

test "a game that's played across midnight goes on, and counts for the order that it began with" {
  tab = open_at("/")
  wait(14h + 59m + 45s)
  tab.click("Start the belt")
  wait(100s)
  air = tab.texts(css("h2 strong"))[0]
  expect order_line(tab) == "Order 20270301 · Your best: {air} air · Today's order"
}

test "today's order goes by the date in the player's own time zone" {
  expect shows_order(open_in_zone("Pacific/Honolulu"), 20270228)
  expect shows_order(open_in_zone("Asia/Tokyo"), 20270301)
}

test "the link to today's order has today's number" {
  tab = open_tab("/?order=1")
  tab.click("Today's order")
  expect tab.address() == "/?order=20270301"
}

test "after midnight, an unfinished game comes back under its number, until it's dropped" {
  tab = start_at(each("/", "/?order=20270301"))
  seal_boxes(tab, [1])
  tab.click("Pause")
  before = tally(tab)
  wait(16h)
  reload_and_resume(tab)
  tab.visit("/")
  reload_and_resume(tab)
  tab.reload()
  expect order_line(tab) == "Order 20270301" and tally(tab) == before
  click_start_over(tab)
  tab.reload()
  expect order_line(tab) == "Today's order" and is_at_start(tab)
}

test "a game begun by the link to today's order, in a page left open overnight, comes back" {
  tab = open_at("/")
  wait(24h)
  tab.click("Today's order")
  tab.click("Start the belt")
  seal_boxes(tab, [2])
  tab.click("Pause")
  before = tally(tab)
  wait(24h)
  tab.visit("/")
  expect order_line(tab) == "Order 20270302" and tab.is_visible("Tea break")
  expect tally(tab) == before and before.boxes == 1 and before.to_come == 34
}

test "a finished daily game comes back until midnight, and then gives way, but keeps its score" {
  tab = start_at("/")
  seal_boxes(tab, careless)
  tab.reload()
  air = tab.texts(css("h2 strong"))[0]
  wait(16h)
  tab.reload()
  expect order_line(tab) == "Today's order" and is_at_start(tab)
  tab.visit("/?order=20270301")
  expect order_line(tab) == "Order 20270301 · Your best: {air} air · Today's order"
  expect is_at_start(tab)
}

test "a game from a link to an old day doesn't take the place of today's order" {
  tab = start_at("/?order=20270228")
  seal_boxes(tab, [1])
  tab.visit("/")
  expect order_line(tab) == "Today's order" and is_at_start(tab)
}

test "yesterday's saved game gives way to today's order, if no play could give it" {
  tab = open_tab("/")
  saved = `{"order":20270228,"is_daily":true,"pace":"weekday","box_sizes":[8],"on_bench":0}`
  reload_with(tab, saved)
  expect order_line(tab) == "Order 20270228"
  reload_with(tab, saved.replace("[8]", "[9]"))
  expect order_line(tab) == "Today's order" and is_at_start(tab)
}

// Starts or resumes the belt, ships a box, and pauses.
fn ship_a_box(tab: BrowserTab) {
  tab.press("space")
  seal_boxes(tab, [2])
  tab.press("p")
}

// The order whose game is paused, with its boxes and items to come, or none at a start screen.
fn paused_game(tab: BrowserTab) -> Text? {
  if not tab.is_visible("Tea break") { return none }
  counts = tally(tab)
  "{order_line(tab)}: {counts.boxes} shipped, {counts.to_come} to come"
}

type Way = new_load | link | link_and_back | link_opened_early | before_the_page_knows_the_date

// Stops at the start screen of 2 March's order, on that day.
fn come_on_march_second(way: Way) -> BrowserTab {
  is_early = way is :link_opened_early | :before_the_page_knows_the_date
  tab = open_at(if is_early { "/?order=20270302" } else { "/?order=1" })
  if way == :before_the_page_knows_the_date {
    wait(14h + 59m + 50s)
    tab.reload()  // So that its next check of the date is 50 seconds after midnight.
    wait(20s)
    return tab
  }

  wait(16h)
  if way == :new_load { tab.visit("/") }
  if way is :link | :link_and_back { tab.click("Today's order") }
  if way == :link_and_back {
    tab.back()
    tab.forward()
  }

  tab
}

test "a game that was begun on its own day comes back, however it was reached and played on" {
  set_time_limit(120s)
  tab = come_on_march_second(each(Way.all))
  ship_a_box(tab)
  wait(24h)
  if each(false, true) { tab.reload() }
  ship_a_box(tab)
  tab.visit("/")
  expect paused_game(tab) == "Order 20270302: 2 shipped, 32 to come"
}

test "an unfinished daily game comes back when Back leads to the address with no number" {
  set_time_limit(120s)
  tab = open_at("/")
  wait(16h)
  tab.click("Today's order")
  ship_a_box(tab)
  (later, title) = each((0s, "Today's order"), (24h, "Order 20270302"))
  wait(later)
  tab.back()
  expect tab.address() == "/" and paused_game(tab) == "{title}: 1 shipped, 34 to come"
  tab.reload()
  expect paused_game(tab) == "{title}: 1 shipped, 34 to come"
}

test "on another day, a game comes back just if its page had opened with that order as today's" {
  set_time_limit(120s)
  (address, expected) = each(
    ("/", some("Order 20270301: 2 shipped, 32 to come")),
    ("/?order=20270301", some("Order 20270301: 2 shipped, 32 to come")),
    ("/?order=20270228", none),
    ("/?order=20270303", none),
    ("/?order=1", none),
  )
  tab = open_at(address)
  wait(16h)
  ship_a_box(tab)
  wait(24h)
  ship_a_box(tab)
  wait(24h)
  tab.visit("/")
  expect paused_game(tab) == expected
  expect (order_line(tab) == "Today's order") == (expected is none)
}

test "a game from an old link isn't taken for the daily one that the page had before" {
  tab = open_at("/?order=20270228")
  tab.click("Today's order")
  ship_a_box(tab)
  tab.back()
  ship_a_box(tab)
  tab.visit("/")
  expect order_line(tab) == "Today's order" and paused_game(tab) is none
}

fn pause_daily_game_overnight() -> BrowserTab {
  tab = open_at("/")
  ship_a_box(tab)
  wait(24h)
  tab
}

test "an unfinished daily game comes back at an address whose order and week are both invalid" {
  tab = pause_daily_game_overnight()
  tab.visit("/?order=duck&week=0")
  expect paused_game(tab) == "Order 20270301: 1 shipped, 34 to come"
}

test "a look at a week drops an unfinished daily game" {
  tab = pause_daily_game_overnight()
  tab.visit("/?week=1")
  tab.visit("/")
  expect order_line(tab) == "Today's order" and is_at_start(tab)
}
