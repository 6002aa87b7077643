// A week outlasts a trip to another address, until another belt is started in its tab.
import random
import test_tabs { BrowserTab, css, wait }

import ../test_helpers/playing {
  careless, flawless_week, hurry_in, open_week_one, play, seal_boxes, work_day,
}
import ../test_helpers/reading {
  air_left, is_fresh_monday, is_paused_on_friday, on_bench, order_line,
}
import ../test_helpers/saves { open_after_days, open_friday }

with test_tabs

test "Back and Forward keep a Friday, at its own pace" {
  set_time_limit(120s)
  tab = open_friday()
  tab.click("Back to work")
  tab.back()
  expect order_line(tab) == "Order 1 · Today's order" and tab.is_visible("Start the belt")
  tab.reload()
  tab.click("Training")
  tab.forward()
  expect is_paused_on_friday(tab)
  tab.click("Back to work")
  play(tab, flawless_week[4][2..])
  tab.click("Copy result")
  lines = (tab.copied() else "").lines()
  expect lines[0] == "Seal the Box, week 1, Weekday"
    and lines[6] == "Kept the job with 180 air left"
}

test "a look at another week or an order keeps the week, and starting its belt drops it" {
  (away, title) = each(("/?week=2", "Week 2, Monday"), ("/?order=1", "Order 1"))
  tab = open_after_days(1)
  tab.click("Start the belt")
  hurry_in(tab, 7)
  tab.press("backspace")
  tab.visit(away)
  expect order_line(tab).starts_with(title) and tab.is_visible("Start the belt")
  expect tab.is_visible("Take it out")
  tab.visit("/?week=1")
  expect order_line(tab) == "Week 1, Tuesday" and tab.is_visible("Tea break")
  expect air_left(tab) == "129" and on_bench(tab) == "Tiddler · 2 air" and tab.is_visible("Used")

  tab.visit(away)
  tab.click("Start the belt")
  tab.visit("/?week=1")
  expect is_fresh_monday(tab)
}

test "a link to the same week keeps it, whatever pace or order it names" {
  tab = open_after_days(2)
  tab.visit("/?week=1&order=7&pace=training")
  expect air_left(tab) == "163" and tab.is_visible("The pace is Weekday all week.")
}

test "going to another week or an order keeps the week, in the morning or at its ending" {
  away = each("/?week=2", "/?order=2", "/?order=1", "/", "by the link")

  // The link only shows at an ending, once there's a week to keep.
  tab = if away == "by the link" {
    open_after_days(4, box_sizes: careless)
  } else {
    open_after_days(1)
  }

  shown = tab.screen()
  if away == "by the link" { tab.click("Today's order") } else { tab.visit(away) }
  expect tab.is_visible("Start the belt") and tab.count(css(".segmented")) == 1
  if each(false, true) { tab.back() } else { tab.visit("/?week=1") }
  expect tab.screen() == shown
}

test "a finished week's ending comes back after a look at a new week" {
  set_time_limit(120s)
  tab = open_after_days(4)
  work_day(tab, flawless_week[4])
  tab.click("Copy result")
  expect tab.is_visible("Copied, with a link to this week.")
  tab.click("New week")
  number = tab.address().strip_prefix("/?week=") else panic("it's a week's address")
  expect number != "1" and order_line(tab) == "Week {number}, Monday · Today's order"
  expect tab.is_visible("Start the belt")
  tab.back()
  expect order_line(tab).starts_with("Week 1, Friday")
  expect tab.texts(css(".ending h2")) == ["Kept the job with 180 air left"]
}

table Place  | address: Str {
  the_week   | "/?week=1"
  its_link   | "/?week=1&order=7&pace=training"
  other_week | "/?week=2"
  its_order  | "/?order=1"
  today      | "/"
}

type Step = visit(Place) | back | forward | reload | follow_link | pick_pace | work

// The figures, the goods in the open box and on the belt, and whether "Take it out" is spent.
fn standing(tab: BrowserTab) -> List<Text> {
  tab.texts(css(".tally, .readout, .slip, .rider text, .take-out"))
}

// The week is left with its belt running, and Forward goes to another address without a new load.
fn take_trip(steps: [Step]) {
  tab = open_week_one()
  tab.click("Today's order")
  tab.back()
  tab.click("Black Friday")
  tab.click("Start the belt")
  hurry_in(tab, 6)
  tab.press("backspace")

  var kept: List<Text>? = standing(tab)
  var behind = 1, ahead = 1
  for step in steps + [:visit(:the_week)] {
    is_at_week = tab.address().starts_with("/?week=1")
    match step {
      :visit(place) => if place.address == tab.address() {
        tab.reload()
      } else {
        tab.visit(place.address)
        (behind, ahead) = (behind + 1, 0)
      }

      :back => if behind > 0 {
        tab.back()
        (behind, ahead) = (behind - 1, ahead + 1)
      }

      :forward => if ahead > 0 {
        tab.forward()
        (behind, ahead) = (behind + 1, ahead - 1)
      }

      :reload => tab.reload()
      :follow_link => if tab.count(css("hgroup a")) == 1 {
        tab.click(css("hgroup a"))
        (behind, ahead) = (behind + 1, 0)
      }

      :pick_pace => if tab.count(css(".segmented")) == 1 { tab.click("Training") }
      :work => if not is_at_week {
        tab.press("space")
        kept = none
      } else if kept is not none {
        if tab.is_visible("Tea break") { tab.press("p") }
        seal_boxes(tab, [1])
        kept = standing(tab)
      }
    }

    if not tab.address().starts_with("/?week=1") { continue }
    if kept is some(expected) {
      expect standing(tab) == expected
    } else {
      expect is_fresh_monday(tab)
    }
  }

  // At any other pace, the next item would take over 2 seconds.
  expected = kept else return
  tab.click("Back to work")
  wait(2200ms)
  expect standing(tab) != expected
}

// These come from seeds, since each takes seconds and a test with a parameter is run 200 times.
test "after a random trip, the week is as it was left, unless another belt was started" {
  set_time_limit(120s)
  var dice = random.new(each(1..=12))
  steps = Place.all.map(place => Step.visit(place))
    + [:back, :back, :back, :forward, :forward, :reload, :follow_link, :pick_pace, :work]
  take_trip(List.filled_by(12, _ => steps[dice.below(steps.size)]))
}

test "a week is as it was after each way of leaving it and coming back, unless a belt was started" {
  set_time_limit(120s)
  away = each(Step.back, :forward, :visit(:other_week), :visit(:its_order), :visit(:today))
  home = if away == :back { Step.forward } else { :back }
  take_trip([away, each(Step.pick_pace, :reload, :work), home, :work, away, :visit(:its_link)])
}
