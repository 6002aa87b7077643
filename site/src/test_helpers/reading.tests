// Questions about what the page shows.
import test_tabs { BrowserTab, css }

pub fn order_line(tab: BrowserTab) -> Text { tab.texts(css("hgroup p"))[0] }

pub fn air_left(tab: BrowserTab) -> Text { tab.texts(css("dd .air-left")).join("") }

pub fn coming_up(tab: BrowserTab) -> Text {
  tab.attribute(css(".conveyor"), "aria-label") else panic("the belt has no label")
}

pub fn on_bench(tab: BrowserTab) -> Text { tab.texts(css(".readout")).join("") }

pub fn chosen_pace(tab: BrowserTab) -> Text { tab.texts(css("[aria-pressed=true]"))[0] }

pub fn time_card(tab: BrowserTab) -> List<Text> {
  tab.texts(css(".time-card td")).chunks(4).map(cells => cells.join(" "))
}

pub fn is_fresh_monday(tab: BrowserTab) -> Bool {
  order_line(tab).starts_with("Week 1, Monday")
    and tab.is_visible("Start the belt")
    and tab.texts(css(".tally dd"))[..4] == ["83", "0", "0", "36"]
    and on_bench(tab) == ""
}

pub fn is_paused_on_friday(tab: BrowserTab) -> Bool {
  tab.is_visible("Tea break")
    and order_line(tab) == "Week 1, Friday"
    and tab.texts(css(".tally dd"))[..4] == ["203", "3", "2", "31"]
}
