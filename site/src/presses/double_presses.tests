// The second half of a double press on "Back to work" or "Next day" does nothing, and any other
// press counts.
import test_tabs { BrowserTab, css, wait }

import ../test_helpers/playing { flawless, hurry_in, open_order_one, start_order_one }
import ../test_helpers/pressing { Spot, pointers, press }
import ../test_helpers/reading { Counts, air_left, on_bench, tally }
import ../test_helpers/saves { old_saved_order, open_after_days, reload_with, saved_week }

with test_tabs

fn middle_of(tab: BrowserTab, target: Str) -> Spot {
  box = tab.bounding_box(target)
  Spot { x: box.x + box.width / 2.0, y: box.y + box.height / 2.0 }
}

fn pause_with_behemoth(width: Int, height: Int) -> BrowserTab {
  tab = start_order_one()
  tab.resize(width, height)
  hurry_in(tab, 6)
  tab.click("Pause")
  wait(1s)
  tab
}

const behemoth_open = Counts { air_shipped: 0, boxes: 0, to_come: 30 }
const behemoth_shipped = Counts { air_shipped: 53, boxes: 1, to_come: 30 }
const television_out = Counts { air_shipped: 2, boxes: 1, to_come: 30 }

fn runs_with_behemoth(tab: BrowserTab) -> Bool {
  not tab.is_visible("Tea break")
    and on_bench(tab) == "Behemoth · 53 air"
    and tally(tab) == behemoth_open
}

test "a double tap on Back to work leaves the Behemoth open, for the television to be taken out" {
  set_time_limit(120s)
  tab = pause_with_behemoth(390, 844)
  if each(false, true) { tab.reload() }
  spot = middle_of(tab, "Back to work")
  tab.tap("Back to work")
  wait(150ms)
  press(tab, css("main"), :finger, at: spot)
  expect runs_with_behemoth(tab)
  tab.tap("Take it out")
  expect tally(tab) == television_out and on_bench(tab) == "Shoebox · 0 air"
}

test "a double click on Back to work leaves the Behemoth open, where it lies over the red button" {
  set_time_limit(120s)
  tab = pause_with_behemoth(1920, 950)
  (button, red) = (tab.bounding_box("Back to work"), tab.bounding_box(css(".big")))
  expect button.overlaps(red)
  tab.point_at("Back to work", 6.0, 6.0)
  for _ in 0..2 {
    tab.pointer_down()
    tab.pointer_up()
    wait(150ms)
  }

  expect runs_with_behemoth(tab)
}

test "after one tap on Back to work, a key, a tap elsewhere or a later tap there seals" {
  set_time_limit(120s)
  tab = pause_with_behemoth(390, 844)
  spot = middle_of(tab, "Back to work")
  tab.tap("Back to work")
  next = each("space", "the red button", "the same spot")
  wait(if next == "the same spot" { 600ms } else { 100ms })
  match next {
    "the red button" => tab.tap("Seal the box")
    "the same spot" => press(tab, css("main"), :finger, at: spot)
    else => tab.press("space")
  }

  expect tally(tab) == behemoth_shipped
}

// A quick way to the same pause, in which every control has something to do.
fn reload_with_behemoth(tab: BrowserTab) {
  reload_with(tab, old_saved_order)
  tab.set_frame_rate(10)
  wait(1s)
}

// The point of the target that's nearest to `spot`, clear of its round corners.
fn nearest_in(tab: BrowserTab, target: Str, spot: Spot) -> Spot {
  box = tab.bounding_box(target)
  Spot {
    x: spot.x.clamp(box.x + 8.0, box.x + box.width - 8.0),
    y: spot.y.clamp(box.y + 8.0, box.y + box.height - 8.0),
  }
}

test "the second half of a double press does nothing on any control, however it's made or held" {
  set_time_limit(120s)

  // Each control is beside "Back to work" in its window. Pause is only if the window changes.
  (control, (width, height), (later_width, later_height)) = each(
    (".bench", (390, 844), (390, 844)),
    (".big", (800, 600), (800, 600)),
    (".take-out", (360, 1220), (360, 1220)),
    (".controls .after", (641, 640), (641, 640)),
    (".controls .before", (1200, 880), (1920, 950)),
  )
  tab = open_order_one()
  for pointer in pointers {
    for held_for in [0s, 700ms] {
      tab.resize(later_width, later_height)
      reload_with_behemoth(tab)
      second = nearest_in(tab, css(control), middle_of(tab, "Back to work"))
      tab.resize(width, height)
      first = nearest_in(tab, "Back to work", second)
      expect (second.x - first.x).hypot(second.y - first.y) < 40.0

      press(tab, css("dialog"), pointer, at: first)
      tab.resize(later_width, later_height)
      wait(150ms)
      press(tab, css("main"), pointer, at: second, held_for: held_for)
      wait(1s)
      expect runs_with_behemoth(tab)

      // Nor has it moved the focus from the red button.
      tab.press("enter")
      expect tally(tab) == behemoth_shipped
    }
  }
}

test "the halves of a double press are within half a second and 40 pixels of each other" {
  set_time_limit(120s)
  pointer = each(pointers)
  tab = open_order_one()
  tab.resize(390, 844)
  for (gap, dx, dy, counts) in [
    (0ms, 0.0, 0.0, false),
    (490ms, 0.0, 0.0, false),
    (510ms, 0.0, 0.0, true),
    (100ms, -39.0, 0.0, false),
    (100ms, -41.0, 0.0, true),
    (100ms, 0.0, 39.0, false),
    (100ms, 0.0, 41.0, true),
    (490ms, 27.0, -27.0, false),
    (0ms, 30.0, -30.0, true),
  ] {
    reload_with_behemoth(tab)
    first = middle_of(tab, "Back to work")
    press(tab, css("dialog"), pointer, at: first)
    wait(gap)
    press(tab, css("main"), pointer, at: Spot { x: first.x + dx, y: first.y + dy })
    expect tally(tab) == if counts { behemoth_shipped } else { behemoth_open }
  }
}

test "after Back to work, another button, a click alone or a tap after a key counts at once" {
  set_time_limit(120s)
  tab = open_order_one()
  tab.resize(390, 844)
  reload_with_behemoth(tab)
  spot = middle_of(tab, "Back to work")
  tab.tap("Back to work")
  tab.tap("Pause")
  expect tab.is_visible("Tea break")

  wait(1s)
  tab.tap("Back to work")
  press(tab, css("main"), :finger, at: spot)
  tab.fire_event("Take it out", "click")
  expect tally(tab) == television_out

  reload_with_behemoth(tab)
  tab.press("enter")
  press(tab, css("main"), :finger, at: spot)
  expect tally(tab) == behemoth_shipped
}

test "a double press on Next day doesn't start the belt, even if its second half lands there" {
  set_time_limit(120s)
  tab = open_after_days(1)
  tab.resize(390, 750)
  red = tab.bounding_box("Start the belt")
  reload_with(tab, saved_week([], flawless))
  wait(2s)
  tab.scroll_by(css("html"), 0.0, tab.bounding_box("Next day").y - red.y)
  next = tab.bounding_box("Next day")
  expect (next.y - red.y).abs() < 2.0
  if each(false, true) {
    tab.double_click("Next day")
  } else {
    tab.finger_down("Next day", 40.0, 20.0)
    tab.finger_up()
    wait(100ms)
    tab.finger_down("Start the belt", next.x - red.x + 40.0, 20.0)
    tab.finger_up()
  }

  wait(1s)
  expect air_left(tab) == "129" and tab.bounding_box("Start the belt").overlaps(next)
  tab.click("Start the belt")
  expect tab.is_visible("Seal the box")
}
