// Saved games, which are a quick way to a later moment.
import json
import test_tabs { BrowserTab }

import ../saved_game { SavedWeek }
import ./playing { flawless_week, open_week_one }

// Order 1 and Monday of week 1, with the television just in and a Behemoth open. They're spelled as
// they were saved before there was a "Take it out".
pub const old_saved_order =
  `{"order":1,"is_daily":false,"pace":"weekday","box_sizes":[],"on_bench":6}`

pub const old_saved_week =
  `{"week":1,"pace":"weekday","earlier_days":[],"is_morning":false,"box_sizes":[],"on_bench":6}`

// Week 1 as its tab keeps it, which is a quick way to a later day.
pub fn saved_week(earlier_days: List<List<Int>>, box_sizes: List<Int>) -> Text {
  json.encode(SavedWeek {
    week: 1,
    pace: :weekday,
    earlier_days,
    is_morning: box_sizes.is_empty(),
    box_sizes,
    on_bench: 0,
  })
}

pub fn reload_with(tab: BrowserTab, saved: Str) {
  tab.store(:session, "game", saved)
  tab.reload()
}

// Opens week 1 after flawless days, with these boxes sealed on the next. With none, it's morning.
pub fn open_after_days(count: Int, box_sizes: List<Int> = []) -> BrowserTab {
  tab = open_week_one()
  reload_with(tab, saved_week(flawless_week[..count], box_sizes))
  tab
}

// Week 1 after four flawless days, paused with two boxes sealed on Friday.
pub fn open_friday() -> BrowserTab { open_after_days(4, box_sizes: [4, 1]) }
