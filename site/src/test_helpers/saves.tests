// Saved games, which are a quick way to a later moment.
import json
import test_tabs { BrowserTab }

import ../saved_game { SavedWeek }
import ./playing { flawless_week, open_week_one }

// Week 1 as its tab keeps it, which is a quick way to a later day.
pub fn saved_week(earlier_days: List<List<Int>>, box_sizes: List<Int>) -> Text {
  json.encode(SavedWeek {
    week: 1,
    pace: :weekday,
    earlier_days,
    is_morning: box_sizes.is_empty(),
    box_sizes,
    on_bench: 0,
  })
}

// Opens week 1 after flawless days, with these boxes sealed on the next. With none, it's morning.
pub fn open_after_days(count: Int, box_sizes: List<Int> = []) -> BrowserTab {
  tab = open_week_one()
  tab.store(:session, "game", saved_week(flawless_week[..count], box_sizes))
  tab.reload()
  tab
}

// Week 1 after four flawless days, paused with two boxes sealed on Friday.
pub fn open_friday() -> BrowserTab { open_after_days(4, box_sizes: [4, 1]) }
