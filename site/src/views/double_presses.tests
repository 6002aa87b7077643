// The second half of a double press on "Back to work" does nothing, and any other press counts.
import test_tabs { BrowserTab, css, wait }

import ../playing { hurry_in, on_bench, start_order_one }

with test_tabs

// In pixels, from the window's top left corner.
data Spot { x: F64, y: F64 }

fn middle_of(tab: BrowserTab, target: Str) -> Spot {
  box = tab.bounding_box(target)
  Spot { x: box.x + box.width / 2.0, y: box.y + box.height / 2.0 }
}

fn tap_at(tab: BrowserTab, spot: Spot) {
  page = tab.bounding_box(css("main"))
  tab.finger_down(css("main"), spot.x - page.x, spot.y - page.y)
  tab.finger_up()
}

fn pause_with_behemoth(width: Int, height: Int) -> BrowserTab {
  tab = start_order_one()
  tab.resize(width, height)
  hurry_in(tab, 6)
  tab.click("Pause")
  wait(1s)
  tab
}

// The air and the boxes that have been shipped.
fn shipped(tab: BrowserTab) -> List<Text> { tab.texts(css(".tally dd"))[..2] }

fn runs_with_behemoth(tab: BrowserTab) -> Bool {
  not tab.is_visible("Tea break")
    and on_bench(tab) == "Behemoth · 53 air"
    and shipped(tab) == ["0", "0"]
}

test "a double tap on Back to work leaves the Behemoth open, for the television to be taken out" {
  set_time_limit(120s)
  tab = pause_with_behemoth(390, 844)
  if each(false, true) { tab.reload() }
  spot = middle_of(tab, "Back to work")
  tab.tap("Back to work")
  wait(150ms)
  tap_at(tab, spot)
  expect runs_with_behemoth(tab)
  tab.tap("Take it out")
  expect shipped(tab) == ["2", "1"] and on_bench(tab) == "Shoebox · 0 air"
}

test "so does a double click, where the button lies over the red one" {
  set_time_limit(120s)
  tab = pause_with_behemoth(1920, 950)
  (button, red) = (tab.bounding_box("Back to work"), tab.bounding_box(css(".big")))
  expect button.overlaps(red)
  tab.point_at("Back to work", 6.0, 6.0)
  for _ in 0..2 {
    tab.pointer_down()
    tab.pointer_up()
    wait(150ms)
  }

  expect runs_with_behemoth(tab)
}

test "after one tap, a key, a tap elsewhere or a later tap on the same spot seals" {
  set_time_limit(120s)
  tab = pause_with_behemoth(390, 844)
  spot = middle_of(tab, "Back to work")
  tab.tap("Back to work")
  next = each("space", "the red button", "the same spot")
  wait(if next == "the same spot" { 600ms } else { 100ms })
  match next {
    "the red button" => tab.tap("Seal the box")
    "the same spot" => tap_at(tab, spot)
    else => tab.press("space")
  }

  expect shipped(tab) == ["53", "1"]
}
