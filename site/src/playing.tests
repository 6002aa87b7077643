// Steps and questions that the page tests share.
import json
import test_tabs { BrowserTab, becomes_true, css, open_tab, wait }

import ./saved_game { SavedWeek }

// Order 1 begins: banana 3×1, clock 2×2, sardines 2×1, trumpet 5×2, clock 2×2, television 4×3,
// sunglasses 2×1, lava lamp 1×3, baguette 5×1.
pub fn open_order_one() -> BrowserTab {
  tab = open_tab("/?order=1")

  // The simulated browser has no sound, and Chromium is far slower.
  if tab.is_visible("Turn the sound off") { tab.click("Turn the sound off") }
  tab
}

pub fn start_order_one() -> BrowserTab {
  tab = open_order_one()
  tab.set_frame_rate(10)
  tab.click("Start the belt")
  tab
}

pub fn coming_up(tab: BrowserTab) -> Text {
  tab.attribute(css(".conveyor"), "aria-label") else panic("the belt has no label")
}

pub fn let_in(tab: BrowserTab, count: Int) {
  for _ in 0..count {
    before = coming_up(tab)
    expect becomes_true(5s, () => coming_up(tab) != before)
  }
}

pub fn on_bench(tab: BrowserTab) -> Text { tab.texts(css(".readout")).join("") }

pub fn hurry_in(tab: BrowserTab, count: Int) {
  for _ in 0..count {
    tab.press("left")
    let_in(tab, 1)
  }
}

// Seals after each of these numbers of items.
pub fn seal_boxes(tab: BrowserTab, box_sizes: [Int]) {
  for size in box_sizes {
    hurry_in(tab, size)
    tab.press("space")
  }
}

// Plays a whole order, and waits until the delivery's buttons work.
pub fn play(tab: BrowserTab, box_sizes: [Int]) {
  seal_boxes(tab, box_sizes)
  wait(3s)
}

// For order 1, these hold 40, 46, 46, 28 and 12 squares of goods.
pub const careless: List<Int> = [8, 8, 8, 8, 4]

// For order 1, these ship 13 squares of air.
pub const flawless: List<Int> = [5, 1, 2, 5, 3, 1, 3, 3, 2, 7, 4]

// For the days of week 1, these ship 13, 9, 13, 19 and 26 squares of air.
pub const flawless_week: List<List<Int>> = [
  flawless,
  [4, 1, 3, 4, 3, 3, 4, 3, 3, 2, 6],
  [1, 1, 5, 5, 4, 4, 4, 3, 4, 1, 2, 2],
  [4, 1, 3, 6, 4, 5, 4, 6, 3],
  [4, 1, 6, 5, 3, 2, 2, 1, 3, 2, 1, 3, 3],
]

// On Monday of week 1, these ship all 83 squares that are granted, and one more than that.
pub const just_enough: List<Int> = [5, 2, 4, 8, 2, 2, 3, 5, 5]
pub const one_too_many: List<Int> = [1, 3, 2, 6, 6, 4, 4, 2, 8]

pub fn open_week_one() -> BrowserTab {
  tab = open_order_one()
  tab.visit("/?week=1")
  tab.set_frame_rate(10)
  tab
}

// From a pause, in an order or a week.
pub fn start_over(tab: BrowserTab) {
  is_week = tab.is_visible("Start the week over")
  if is_week { tab.click("Start the week over") }
  wait(1200ms)
  tab.click(if is_week { "Throw it away" } else { "Start over" })
}

pub fn air_left(tab: BrowserTab) -> Text { tab.texts(css("dd .air-left")).join("") }

pub fn order_line(tab: BrowserTab) -> Text { tab.texts(css("hgroup p"))[0] }

pub fn chosen_pace(tab: BrowserTab) -> Text { tab.texts(css("[aria-pressed=true]"))[0] }

// Plays from a morning until the delivery's buttons work.
pub fn work_day(tab: BrowserTab, box_sizes: [Int]) {
  tab.click("Start the belt")
  play(tab, box_sizes)
}

// Plays this many days of week 1 flawlessly, and stops on the next morning.
pub fn work_flawless_days(tab: BrowserTab, count: Int) {
  for box_sizes in flawless_week[..count] {
    work_day(tab, box_sizes)
    tab.click("Next day")
  }
}

pub fn time_card(tab: BrowserTab) -> List<Text> {
  tab.texts(css(".time-card td")).chunks(4).map(cells => cells.join(" "))
}

// Week 1 as its tab keeps it, which is a quick way to a later day.
pub fn saved_week(earlier_days: List<List<Int>>, box_sizes: List<Int>) -> Text {
  json.encode(SavedWeek {
    week: 1,
    pace: :weekday,
    earlier_days,
    is_morning: box_sizes.is_empty(),
    box_sizes,
    on_bench: 0,
  })
}

// Opens week 1 after flawless days, with these boxes sealed on the next. With none, it's morning.
pub fn open_after_days(count: Int, box_sizes: List<Int> = []) -> BrowserTab {
  tab = open_week_one()
  tab.store(:session, "game", saved_week(flawless_week[..count], box_sizes))
  tab.reload()
  tab
}

// Week 1 after four flawless days, paused with two boxes sealed on Friday.
pub fn open_friday() -> BrowserTab { open_after_days(4, box_sizes: [4, 1]) }

pub fn is_paused_on_friday(tab: BrowserTab) -> Bool {
  tab.is_visible("Tea break")
    and order_line(tab) == "Week 1, Friday"
    and tab.texts(css(".tally dd"))[..4] == ["203", "3", "2", "31"]
}

pub fn is_fresh_monday(tab: BrowserTab) -> Bool {
  order_line(tab).starts_with("Week 1, Monday")
    and tab.is_visible("Start the belt")
    and tab.texts(css(".tally dd"))[..4] == ["83", "0", "0", "36"]
    and on_bench(tab) == ""
}

pub type Means = mouse | finger | space | enter | bare_click

// Begins a press now, and ends it after this long. A key repeats before it's let go.
pub fn press_for(tab: BrowserTab, button: Str, means: Means, time: Duration) {
  match means {
    :mouse => {
      tab.hover(button)
      tab.pointer_down()
      wait(time)
      tab.pointer_up()
    }

    :finger => {
      tab.finger_down(button, 20.0, 10.0)
      wait(time)
      tab.finger_up()
    }

    :space | :enter => {
      tab.focus(button)
      tab.key_down(means.name)
      wait(time)
      tab.key_repeat(means.name)
      tab.key_up(means.name)
    }

    :bare_click => {
      tab.fire_event(button, "click")
      wait(time)
    }
  }
}
