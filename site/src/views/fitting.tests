// What a player needs to see at once fits in the window, whatever its shape.
import test_tabs { BrowserTab, css }

import ../test_helpers/measuring { start_without_motion, windows }
import ../test_helpers/playing { careless, flawless_week, hurry_in, let_in, play }
import ../test_helpers/saves { open_after_days }

with test_tabs

const all_in_play = ".rack li, .remark, .packing .walls, .conveyor, .big, .take-out"

fn windows_too_small_for(tab: BrowserTab, selector: Str) -> List<(Int, Int)> {
  var too_small = List<(Int, Int)>()
  for (width, height) in windows() {
    tab.resize(width, height)
    parts = tab.bounding_boxes(css(selector))
    is_in_view = parts.all(part => {
      0.0 <= part.x
        and part.x + part.width <= F64(width)
        and parts.all(other => other.y + other.height - part.y <= F64(height))
    })

    if not is_in_view { too_small.push((width, height)) }
  }

  too_small
}

test "the cartons, the packer's words, the open box, the belt and the button show together" {
  set_time_limit(120s)
  tab = start_without_motion()
  let_in(tab, 8)
  expect windows_too_small_for(tab, all_in_play) == []
}

test "the pile and its total of air show together" {
  set_time_limit(120s)
  tab = start_without_motion()
  play(tab, careless)
  expect windows_too_small_for(tab, ".delivered .walls, .note h2") == []
}

test "Friday's wider cartons show together with the rest of the warehouse" {
  set_time_limit(120s)
  tab = open_after_days(4)
  tab.set_reduced_motion(true)
  tab.click("Start the belt")
  hurry_in(tab, 8)
  expect windows_too_small_for(tab, all_in_play) == []
}

test "nothing in a week's mornings and evenings is cut off at the side" {
  set_time_limit(120s)
  (days, box_sizes, frames) = each(
    (0, List<Int>(), ".tally, .rack, .briefing"),
    (2, List<Int>(), ".tally, .rack, .briefing"),
    (4, List<Int>(), ".tally, .rack, .briefing"),
    (4, flawless_week[4], ".ending, .evening, .time-card"),
    (2, List.filled(36, 1), ".ending, .evening, .time-card"),
  )
  tab = open_after_days(days, box_sizes: box_sizes)
  var cut_off = List<(Int, Int, Text)>()
  for (width, height) in windows().filter(((_, height)) => height is 280 | 560 | 640 | 920) {
    tab.resize(width, height)
    for frame in "html, {frames}".split_text(", ") {
      if tab.overflows_horizontally(css(frame)) { cut_off.push((width, height, frame)) }
    }
  }

  expect cut_off == []
}

test "\"Take it out\" is level with the red button, and neither's words spill out" {
  set_time_limit(120s)
  tab = start_without_motion()
  hurry_in(tab, 6)
  for (width, height) in windows() {
    tab.resize(width, height)
    (red, button) = (tab.bounding_box("Seal the box"), tab.bounding_box("Take it out"))
    expect red.y <= button.y and button.y + button.height <= red.y + red.height
    expect not ["html", ".big", ".take-out"].any(part => tab.overflows_horizontally(css(part)))
  }
}

test "the longest swap that the packer says shows whole, with the red button" {
  set_time_limit(120s)
  tab = open_after_days(2)
  var cut_off = List<(Int, Int)>()
  for (width, height) in windows() {
    tab.resize(width, height)
    (words, wall) = (tab.bounding_box(css(".remark")), tab.bounding_box(css(".warehouse")))
    red = tab.bounding_box("Start the belt")
    if words.x < wall.x
        or words.x + words.width > wall.x + wall.width
        or red.y + red.height - words.y > F64(height) {
      cut_off.push((width, height))
    }
  }

  expect cut_off == []
}
