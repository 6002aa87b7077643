import test_tabs { css }

import ../test_helpers/playing { careless, flawless, flawless_week, one_too_many }
import ../test_helpers/saves { open_after_days }

with test_tabs

test "each ending says how the week went, takes the focus and offers the same three things" {
  (days, box_sizes, heading, words, picture) = each(
    (0, careless, "Sacked on Monday", "You went 109 squares over.", "SACKED"),
    (0, one_too_many, "Sacked on Monday", "You went 1 square over.", "SACKED"),
    (4, List.filled(36, 1), "Sacked on Friday", "You went 24 squares over.", "SACKED"),
    (4, careless, "Kept the job with 10 air left", "You shipped 250 air", "Employee of the Week"),
    (
      4,
      flawless_week[4],
      "Kept the job with 180 air left",
      "You shipped 80 air",
      "Employee of the Week",
    ),
  )
  tab = open_after_days(days, box_sizes: box_sizes)
  expect tab.texts(css(".ending h2")) == [heading] and tab.is_focused(css(".ending h2"))
  expect tab.has_text(css(".ending p"), words) and tab.texts(css(".ending text")) == [picture]
  expect tab.texts(css(".delivery button")) == ["New week", "Try the week again", "Copy result"]
}

test "a week that goes on has no ending yet" {
  tab = open_after_days(0, box_sizes: flawless)
  expect tab.count(css(".ending")) == 0 and tab.is_focused(css(".note h2"))
}
