// Questions about what the page shows.
import test_tabs { BrowserTab, css }

// The line under the title, which names the order or the week.
pub fn order_line(tab: BrowserTab) -> Text { tab.texts(css("hgroup p")).join("\n") }

// The figures above the warehouse, by their labels.
fn figures(tab: BrowserTab) -> Map<Text, Text> {
  Map.of(tab.texts(css(".tally dt, .tally dd")).chunks(2).list(), pair => (pair[0], pair[1]))
}

fn count(shown: Map<Text, Text>, label: Str) -> Int {
  shown.get(label)?.to_int() else panic("the tally doesn't count {label}")
}

pub data Counts { air_shipped: Int, boxes: Int, to_come: Int }

pub const nothing_packed = Counts { air_shipped: 0, boxes: 0, to_come: 36 }

pub fn tally(tab: BrowserTab) -> Counts {
  shown = figures(tab)
  Counts {
    air_shipped: count(shown, "Air shipped"),
    boxes: count(shown, "Boxes"),
    to_come: count(shown, "Items to come"),
  }
}

pub fn belt_speed(tab: BrowserTab) -> Text {
  figures(tab).get("Belt speed") else panic("the tally has no speed")
}

// In the tally or on the time card. It's empty for a single order.
pub fn air_left(tab: BrowserTab) -> Text { tab.texts(css("dd .air-left")).join("") }

pub fn coming_up(tab: BrowserTab) -> Text {
  tab.attribute(css(".conveyor"), "aria-label") else panic("the belt has no label")
}

pub fn on_bench(tab: BrowserTab) -> Text { tab.texts(css(".readout")).join("") }

pub fn chosen_pace(tab: BrowserTab) -> Text { tab.texts(css("[aria-pressed=true]"))[0] }

pub fn time_card(tab: BrowserTab) -> List<Text> {
  tab.texts(css(".time-card td")).chunks(4).map(cells => cells.join(" "))
}

pub fn is_at_start(tab: BrowserTab) -> Bool {
  tab.is_visible("Start the belt") and tally(tab) == nothing_packed and on_bench(tab) == ""
}

pub fn is_fresh_monday(tab: BrowserTab) -> Bool {
  order_line(tab).starts_with("Week 1, Monday") and air_left(tab) == "83" and is_at_start(tab)
}

pub fn is_paused_on_friday(tab: BrowserTab) -> Bool {
  tab.is_visible("Tea break")
    and order_line(tab) == "Week 1, Friday"
    and air_left(tab) == "203"
    and tally(tab) == Counts { air_shipped: 3, boxes: 2, to_come: 31 }
}

pub fn asks_to_start_over(tab: BrowserTab) -> Bool { tab.is_visible("Throw away this week?") }
