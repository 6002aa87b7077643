// "Take it out" on the page: once in an order, and once on each day of a week.
import test_tabs { BrowserTab, css, wait }

import ../test_helpers/playing {
  click_start_over, flawless, hurry_in, open_at, open_order_one, open_week_one, play,
  reload_and_resume, seal_boxes, start_order_one,
}
import ../test_helpers/reading { Counts, air_left, on_bench, order_line, tally, time_card }
import ../test_helpers/saves { old_saved_order, old_saved_week, open_after_days, reload_with }

with test_tabs

fn last_sealed(tab: BrowserTab) -> Text {
  boxes = tab.count(css(".unboxing svg[role=img]"))
  tab.name_of(css(".unboxing li:nth-child({boxes}) svg[role=img]"))
}

fn is_television_out(tab: BrowserTab) -> Bool {
  tally(tab) == Counts { air_shipped: 2, boxes: 1, to_come: 30 }
    and on_bench(tab) == "Shoebox · 0 air"
    and tab.is_disabled("Used")
}

fn take_television_out(tab: BrowserTab) {
  hurry_in(tab, 6)
  expect on_bench(tab) == "Behemoth · 53 air" and tab.is_enabled("Take it out")
  tab.press("backspace")
  expect is_television_out(tab)
}

fn finish_flawlessly(tab: BrowserTab) {
  tab.press("space")
  play(tab, flawless[2..])
}

fn expect_backspace_to_do_nothing(tab: BrowserTab) {
  before = (tab.screen(), tab.stored(:session, "game"))
  tab.press("backspace")
  expect (tab.screen(), tab.stored(:session, "game")) == before
  expect tab.attribute(css(".take-out"), "aria-disabled") == "true"
}

test "the start screen and each morning explain \"Take it out\", beside its button" {
  (tab, how_often) = match each("order", "Monday", "Tuesday") {
    "order" => (open_order_one(), "Once in an order")
    "Monday" => (open_week_one(), "Once a day")
    else => (open_after_days(1), "Once a day")
  }

  expect tab.is_visible("{how_often}, this lifts out the item that called for the Behemoth.")
  expect tab.is_disabled("Take it out")
}

test "the television comes out of the Behemoth, and the order can still be flawless" {
  tab = start_order_one()
  take_television_out(tab)
  expect last_sealed(tab)
    == "Hatbox with banana, alarm clock, tin of sardines, trumpet, alarm clock and 2 squares of air"
  expect tab.name_of(css(".bench svg")) == "Shoebox with television and 0 squares of air"
  finish_flawlessly(tab)
  expect tab.texts(css("h2 strong")) == ["13"] and tab.texts(css(".note dd"))[0] == "11"
  expect tab.texts(css(".stars")) == ["★★★★★"] and order_line(tab).contains("Your best: 13 air")
}

test "\"Take it out\" does and spends nothing until a Behemoth is open and the belt is running" {
  set_time_limit(120s)
  tab = open_order_one()
  tab.set_frame_rate(10)
  expect_backspace_to_do_nothing(tab)
  tab.click("Start the belt")
  expect_backspace_to_do_nothing(tab)
  hurry_in(tab, 5)
  expect_backspace_to_do_nothing(tab)
  tab.fire_event("Take it out", "click")
  expect on_bench(tab) == "Hatbox · 2 air"
  hurry_in(tab, 1)
  tab.press("p")
  expect_backspace_to_do_nothing(tab)
  expect tab.has_text(css("dialog dl"), "Take it out")
    and tab.has_text(css("dialog dl"), "Backspace")
  tab.click("Back to work")
  match each("tap", "enter", "bare click") {
    "tap" => tab.tap("Take it out")
    "enter" => tab.press_in("Take it out", "enter")
    else => tab.fire_event("Take it out", "click")
  }

  expect is_television_out(tab)

  // Space still seals, whichever button has the focus.
  tab.press("space")
  expect tally(tab) == Counts { air_shipped: 2, boxes: 2, to_come: 30 }
}

test "\"Take it out\" stays spent after a reload, and trying again gives it back" {
  set_time_limit(120s)
  tab = start_order_one()
  take_television_out(tab)
  tab.reload()
  expect tab.is_visible("Tea break") and is_television_out(tab)
  tab.click("Back to work")
  hurry_in(tab, 5)
  expect on_bench(tab) == "Behemoth · 60 air"
  expect_backspace_to_do_nothing(tab)
  reload_and_resume(tab)
  expect_backspace_to_do_nothing(tab)
  wait(70s)
  expect tab.texts(css("h2 strong")) == ["142"]
  tab.click("Try it again")
  tab.click("Start the belt")
  take_television_out(tab)
}

test "starting over gives \"Take it out\" back, in an order or a week" {
  tab = if each(false, true) { open_order_one() } else { open_week_one() }
  tab.set_frame_rate(10)
  for _ in 0..2 {
    tab.click("Start the belt")
    take_television_out(tab)
    tab.press("p")
    click_start_over(tab)
  }
}

test "\"Take it out\" keeps the items in their order when it's pressed an item late" {
  tab = start_order_one()
  hurry_in(tab, 7)
  tab.press("backspace")
  expect tally(tab) == Counts { air_shipped: 2, boxes: 1, to_come: 29 } and tab.is_disabled("Used")
  expect tab.name_of(css(".bench svg"))
    == "Hatbox with television, pair of shades and 11 squares of air"
}

test "each day of a week has its own \"Take it out\"" {
  set_time_limit(120s)
  tab = open_week_one()
  tab.click("Start the belt")
  take_television_out(tab)
  finish_flawlessly(tab)
  if each(false, true) { tab.reload() }
  expect air_left(tab) == "70"
  wait(2s)
  tab.click("Next day")
  tab.click("Start the belt")
  hurry_in(tab, 7)
  expect on_bench(tab) == "Behemoth · 59 air"
  tab.click("Take it out")
  expect last_sealed(tab).starts_with("Hatbox with")
    and tally(tab) == Counts { air_shipped: 0, boxes: 1, to_come: 29 }
  expect tab.name_of(css(".bench svg")) == "Tiddler with alarm clock and 2 squares of air"
  expect air_left(tab) == "129"
}

test "an unused \"Take it out\" doesn't carry over, and a reload doesn't give the day another" {
  tab = open_after_days(1)
  tab.click("Start the belt")
  hurry_in(tab, 7)
  tab.press("backspace")
  reload_and_resume(tab)
  hurry_in(tab, 7)
  expect on_bench(tab).starts_with("Behemoth") and tab.is_visible("Used")
  expect_backspace_to_do_nothing(tab)
}

test "the last item can come out, and the packer seals it at the usual moment" {
  set_time_limit(120s)
  tab = open_after_days(4)
  tab.click("Start the belt")
  seal_boxes(tab, [4, 1, 6, 5, 3, 2, 2, 1, 3, 2, 1, 1])
  hurry_in(tab, 5)
  expect on_bench(tab) == "Behemoth · 66 air"

  // The last gap is a second and a half.
  wait(1s)
  tab.press("backspace")
  expect last_sealed(tab).starts_with("Sleeve with") and tab.texts(css(".cost")) == ["+2 air"]
  wait(300ms)
  expect tab.name_of(css(".bench svg")) == "Cube with alarm clock and 5 squares of air"
  wait(300ms)
  expect tally(tab) == Counts { air_shipped: 35, boxes: 14, to_come: 0 }
  wait(2s)
  expect time_card(tab)[4] == "Friday 36 35 171"
  expect tab.texts(css(".ending h2")) == ["Kept the job with 171 air left"]
}

test "a game or a week that was saved before there was a \"Take it out\" has it unspent" {
  (address, saved) = each(("/?order=1", old_saved_order), ("/?week=1", old_saved_week))
  tab = open_at(address)
  reload_with(tab, saved)
  tab.click("Back to work")
  tab.press("backspace")
  expect is_television_out(tab)
}

test "two tabs that play the same order at once each have their own \"Take it out\"" {
  (one, other) = (start_order_one(), start_order_one())
  for tab in [one, other] { take_television_out(tab) }
  other.press("p")
  click_start_over(other)
  one.reload()
  expect one.is_visible("Used")
}
