import test_tabs { BrowserTab, css, open_blank_tab, open_tab, wait }

import ./test_helpers/playing {
  careless, let_in, open_at, open_order_one, play, start_at, start_order_one,
}
import ./test_helpers/reading { Counts, coming_up, on_bench, order_line, tally }

with test_tabs

fn open_in_zone(zone: Str) -> BrowserTab {
  tab = open_blank_tab(browser: zone)
  tab.set_time_zone(zone)
  tab.visit("/")
  tab
}

fn shows_order(tab: BrowserTab, number: Int) -> Bool {
  coming_up(tab) == coming_up(open_tab("/?order={number}", browser: "friend"))
}

// A test's clock starts on 1 March 2027, at 09:00 UTC.
test "the daily order goes by the date on which the page is loaded" {
  tab = open_tab("/")
  expect shows_order(tab, 20270301)
  wait(14h)
  tab.reload()
  expect shows_order(tab, 20270301)

  // Midnight doesn't take an order away from someone who's looking at it.
  wait(2h)
  expect shows_order(tab, 20270301)
  tab.reload()
  expect shows_order(tab, 20270302) and not shows_order(tab, 20270301)
}

test "a tab that's left open overnight stops calling its order today's" {
  tab = open_tab("/")
  wait(24h)
  expect order_line(tab) == "Order 20270301 · Today's order"
  tab.click("Today's order")
  expect shows_order(tab, 20270302) and order_line(tab) == "Today's order"
}

test "however long a tab has been open, today's order is the one that a new visitor gets" {
  set_time_limit(120s)
  tab = open_tab(each("/", "/?order=1", "/?order=20270301", "/?order=20270302"))
  goods = coming_up(tab)
  is_hidden = each(false, true)
  if is_hidden { tab.hide() }

  // These end just before midnight, just after it, and two days later.
  wait(each(14h + 58m, 15h + 1m, 64h))
  if is_hidden { tab.show() }
  expect coming_up(tab) == goods

  if tab.count(css("hgroup a")) == 1 { tab.click("Today's order") }
  expect order_line(tab) == "Today's order"
  expect coming_up(tab) == coming_up(open_tab("/", browser: "friend"))
}

test "coming back to a tab checks the date at once" {
  tab = open_tab("/")
  wait(14h + 59m + 50s)
  tab.reload()  // So that its next regular check is 50 seconds after midnight.
  tab.hide()
  wait(20s)
  tab.show()
  expect order_line(tab) == "Order 20270301 · Today's order"
}

test "a game that's played across midnight goes on, and counts for the order that it began with" {
  tab = open_at("/")
  wait(14h + 59m + 45s)
  tab.click("Start the belt")
  wait(100s)
  air = tab.texts(css("h2 strong"))[0]
  expect order_line(tab) == "Order 20270301 · Your best: {air} air · Today's order"
}

test "the date is the player's own" {
  expect shows_order(open_in_zone("Pacific/Honolulu"), 20270228)
  expect shows_order(open_in_zone("Asia/Tokyo"), 20270301)
}

test "the link to today's order has today's number" {
  tab = open_tab("/?order=1")
  tab.click("Today's order")
  expect tab.address() == "/?order=20270301"
}

test "a stalled browser stalls the belt, so the player still has every chance to seal" {
  tab = start_order_one()
  let_in(tab, 1)

  // The second item is 3.25 seconds away, and each of these frames counts for a tenth of one.
  tab.set_frame_rate(1)
  wait(30s)
  expect on_bench(tab) == "Tiddler · 3 air"
  tab.press("space")
  wait(4s)
  expect tally(tab) == Counts { air_shipped: 3, boxes: 1, to_come: 34 }
}

test "the belt keeps the same time on a slow screen and a fast one" {
  tab = start_order_one()
  tab.set_frame_rate(each(10, 60, 144))

  // The second item arrives after 3.3 and then 3.25 seconds.
  wait(6400ms)
  expect tab.texts(css(".slip")) == ["1 of 8 items"]
  wait(400ms)
  expect tab.texts(css(".slip")) == ["2 of 8 items"]
}

test "three tabs that finish together each keep their record" {
  set_time_limit(120s)
  tabs = [start_order_one(), start_at("/?order=2"), start_at("/?order=3")]
  wait(100s)
  for i, tab in tabs {
    air = tab.texts(css("h2 strong"))[0]
    tab.reload()
    expect order_line(tab) == "Order {i + 1} · Your best: {air} air · Today's order"
  }
}

test "a game is delivered even if what's stored is damaged, or nothing more can be" {
  tab = open_order_one()
  if each(false, true) {
    tab.set_storage_full(true)
  } else {
    tab.store(:local, "records", "[oops")
    tab.store(:local, "pace", `"sunday"`)
    tab.reload()
  }

  tab.set_frame_rate(10)
  tab.click("Start the belt")
  play(tab, careless)
  expect tab.texts(css("h2 strong")) == ["192"]
}
