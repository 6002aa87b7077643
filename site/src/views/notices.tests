// While the belt runs, no notice is in the player's way.
import test_tabs { BoundingBox, BrowserTab, css, wait }

import ../test_helpers/measuring { windows }
import ../test_helpers/playing { careless, hurry_in, open_order_one }
import ../test_helpers/reading { Counts, on_bench, tally }
import ../test_helpers/saves { open_after_days }

with test_tabs

const not_saved = "Your changes couldn't be saved on this device."

// Stet's own notices, and the toasts.
fn notices_showing(tab: BrowserTab) -> List<BoundingBox> {
  notices = css("#notices, .toast")
  if tab.is_visible(notices) { tab.bounding_boxes(notices) } else { [] }
}

fn is_covered(tab: BrowserTab, selector: Str) -> Bool {
  parts = tab.bounding_boxes(css(selector))
  notices_showing(tab).any(notice => parts.any(part => part.overlaps(notice)))
}

const in_play = ".bench, .conveyor, .controls button, header button"

test "if the browser won't save, a phone's buttons can still be tapped" {
  set_time_limit(120s)
  (width, height) = each((390, 664), (375, 553))
  tab = open_order_one()
  tab.resize(width, height)
  tab.set_frame_rate(10)
  tab.set_storage_full(true)
  tab.tap("Training")
  expect tab.has_text(css("#notices"), not_saved) and not is_covered(tab, ".controls button")
  tab.tap("Start the belt")
  hurry_in(tab, 5)
  expect on_bench(tab) == "Hatbox · 2 air" and not is_covered(tab, in_play)
  red = tab.bounding_box("Seal the box")
  tab.finger_down("Seal the box", red.width / 2.0, red.height / 2.0 + 15.0)
  tab.finger_up()
  expect tally(tab) == Counts { air_shipped: 2, boxes: 1, to_come: 31 }
}

type Cause = pace_not_saved | sound_not_saved_in_play | result_just_copied

fn run_belt_with_notice(cause: Cause) -> BrowserTab {
  if cause == :result_just_copied {
    tab = open_after_days(0, box_sizes: careless)
    wait(2s)
    tab.click("Copy result")
    tab.click("Try the week again")
    tab.press("space")
    return tab
  }

  tab = open_order_one()
  tab.set_storage_full(true)
  if cause == :pace_not_saved { tab.click("Training") }
  tab.press("space")
  if cause == :sound_not_saved_in_play { tab.click("Turn the sound on") }
  tab
}

test "no notice covers the bench, the belt or a button in any window, and a pause shows it" {
  set_time_limit(120s)
  tab = run_belt_with_notice(each(Cause.all))
  expect tab.is_visible("Seal the box")
  var covered = List<(Int, Int)>()
  for (width, height) in windows() {
    tab.resize(width, height)
    if is_covered(tab, in_play) { covered.push((width, height)) }
  }

  expect covered == []
  tab.press("p")
  expect notices_showing(tab).size == 1
  tab.press("p")
  tab.resize(375, 553)
  expect not is_covered(tab, in_play)
}
