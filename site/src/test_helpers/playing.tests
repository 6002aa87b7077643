// Steps that open the page and play.
import test_tabs { BrowserTab, becomes_true, open_tab, wait }

import ./reading { coming_up }

// Order 1 begins: banana 3×1, clock 2×2, sardines 2×1, trumpet 5×2, clock 2×2, television 4×3,
// sunglasses 2×1, lava lamp 1×3, baguette 5×1.
pub fn open_order_one() -> BrowserTab {
  tab = open_tab("/?order=1")

  // The simulated browser has no sound, and Chromium is far slower.
  if tab.is_visible("Turn the sound off") { tab.click("Turn the sound off") }
  tab
}

pub fn start_order_one() -> BrowserTab {
  tab = open_order_one()
  tab.set_frame_rate(10)
  tab.click("Start the belt")
  tab
}

// Comes to this address from order 1, with the sound off.
pub fn open_at(address: Str) -> BrowserTab {
  tab = open_order_one()
  tab.visit(address)
  tab.set_frame_rate(10)
  tab
}

pub fn start_at(address: Str) -> BrowserTab {
  tab = open_at(address)
  tab.click("Start the belt")
  tab
}

pub fn open_week_one() -> BrowserTab { open_at("/?week=1") }

pub fn let_in(tab: BrowserTab, count: Int) {
  for _ in 0..count {
    before = coming_up(tab)
    expect becomes_true(5s, () => coming_up(tab) != before)
  }
}

pub fn hurry_in(tab: BrowserTab, count: Int) {
  for _ in 0..count {
    tab.press("left")
    let_in(tab, 1)
  }
}

// Seals after each of these numbers of items.
pub fn seal_boxes(tab: BrowserTab, box_sizes: [Int]) {
  for size in box_sizes {
    hurry_in(tab, size)
    tab.press("space")
  }
}

// Plays a whole order, and waits until the delivery's buttons work.
pub fn play(tab: BrowserTab, box_sizes: [Int]) {
  seal_boxes(tab, box_sizes)
  wait(3s)
}

// For order 1, these hold 40, 46, 46, 28 and 12 squares of goods.
pub const careless: List<Int> = [8, 8, 8, 8, 4]

// For order 1, these ship 13 squares of air.
pub const flawless: List<Int> = [5, 1, 2, 5, 3, 1, 3, 3, 2, 7, 4]

// For the days of week 1, these ship 13, 9, 13, 19 and 26 squares of air.
pub const flawless_week: List<List<Int>> = [
  flawless,
  [4, 1, 3, 4, 3, 3, 4, 3, 3, 2, 6],
  [1, 1, 5, 5, 4, 4, 4, 3, 4, 1, 2, 2],
  [4, 1, 3, 6, 4, 5, 4, 6, 3],
  [4, 1, 6, 5, 3, 2, 2, 1, 3, 2, 1, 3, 3],
]

// On Monday of week 1, these ship all 83 squares that are granted, and one more than that.
pub const just_enough: List<Int> = [5, 2, 4, 8, 2, 2, 3, 5, 5]
pub const one_too_many: List<Int> = [1, 3, 2, 6, 6, 4, 4, 2, 8]

// From a pause, in an order or a week.
pub fn click_start_over(tab: BrowserTab) {
  is_week = tab.is_visible("Start the week over")
  if is_week { tab.click("Start the week over") }
  wait(1200ms)
  tab.click(if is_week { "Throw it away" } else { "Start over" })
}

// Plays from a morning until the delivery's buttons work.
pub fn work_day(tab: BrowserTab, box_sizes: [Int]) {
  tab.click("Start the belt")
  play(tab, box_sizes)
}

// Plays this many days of week 1 flawlessly, and stops on the next morning.
pub fn work_flawless_days(tab: BrowserTab, count: Int) {
  for box_sizes in flawless_week[..count] {
    work_day(tab, box_sizes)
    tab.click("Next day")
  }
}

pub fn reload_and_resume(tab: BrowserTab) {
  tab.reload()
  tab.click("Back to work")
}
