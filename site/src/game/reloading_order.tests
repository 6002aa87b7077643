// An order's game outlasts a reload of its own tab.
import test_tabs { BrowserTab, css, open_tab, wait }

import ../test_helpers/playing {
  careless, click_start_over, flawless, hurry_in, let_in, open_order_one, play, reload_and_resume,
  seal_boxes, start_order_one,
}
import ../test_helpers/reading { Counts, chosen_pace, is_at_start, on_bench, order_line, tally }
import ../test_helpers/saves { reload_with }

with test_tabs

test "a game comes back paused, at its own pace, and in its own tab alone" {
  tab = open_order_one()
  tab.set_frame_rate(10)
  tab.click("Black Friday")
  tab.click("Start the belt")
  seal_boxes(tab, [5])
  let_in(tab, 1)
  tab.reload()

  other = open_tab("/?order=1")
  expect is_at_start(other)
  other.click("Training")
  other.click("Start the belt")
  seal_boxes(other, [1])
  other.click("Pause")
  click_start_over(other)

  tab.reload()
  wait(10s)
  expect tab.is_visible("Tea break")
  expect tally(tab) == Counts { air_shipped: 2, boxes: 1, to_come: 30 }
    and on_bench(tab) == "Shoebox · 0 air"
  tab.press("space")
  tab.press("space")
  play(tab, flawless[2..])
  expect tab.texts(css("h2 strong")) == ["13"] and tab.texts(css(".note dd"))[0] == "11"
  tab.click("Try it again")
  expect chosen_pace(tab) == "Black Friday"
}

test "a seal is kept from the moment it's made, until the player starts over" {
  tab = start_order_one()
  seal_boxes(tab, [1])
  tab.reload()
  expect tally(tab) == Counts { air_shipped: 3, boxes: 1, to_come: 35 } and on_bench(tab) == ""
  click_start_over(tab)
  tab.reload()
  expect is_at_start(tab)
}

test "the last box isn't seen to leave again, but the next one is" {
  tab = start_order_one()
  seal_boxes(tab, [1])
  reload_and_resume(tab)
  expect tab.count(css(".departing, .cost")) == 0
  seal_boxes(tab, [1])
  expect tab.texts(css(".cost")) == ["+2 air"]
}

test "a game is under way before its first item, and any key that ends a pause resumes it" {
  tab = start_order_one()
  tab.reload()
  expect tab.is_visible("Tea break")
  tab.press(each("space", "enter", "p", "escape"))
  let_in(tab, 1)
  tab.press(each("space", "enter"))
  expect tally(tab) == Counts { air_shipped: 3, boxes: 1, to_come: 35 }
}

test "after a reload, the wait for the next item begins again, unhurried" {
  tab = start_order_one()
  wait(3s)
  tab.press("left")
  reload_and_resume(tab)
  wait(3s)
  expect on_bench(tab) == ""
  wait(700ms)
  expect tab.name_of(css(".bench svg")) == "Tiddler with banana and 3 squares of air"
}

test "a finished game comes back as its delivery, and nonsense in its place costs no record" {
  tab = start_order_one()
  wait(100s)
  tab.reload()
  expect tab.texts(css(".sticker")) == ["48", "42", "42", "60", "0"]
  expect tab.texts(css("h2 strong")) == ["192"]
  expect order_line(tab).contains("Your best: 192 air")
  reload_with(tab, "nonsense")
  expect is_at_start(tab) and order_line(tab).contains("Your best: 192 air")
}

test "a reload straight after the last seal loses neither the pile nor the score" {
  tab = start_order_one()
  seal_boxes(tab, flawless)
  tab.reload()
  expect tab.texts(css("h2 strong")) == ["13"] and order_line(tab).contains("Your best: 13 air")
  wait(2s)
  tab.click("Try it again")
  tab.reload()
  expect is_at_start(tab)
}

// All that shows, but for the last box's cost, which floats away as it's sealed.
fn lasting_words(tab: BrowserTab) -> Text {
  cost = tab.texts(css(".cost")).first() else return tab.screen()
  tab.screen().replace(" {cost}", "")
}

test "a reload after every item and every seal changes nothing that's shown or shipped" {
  set_time_limit(120s)
  is_careless = each(false, true)
  steady = open_tab("/?order=1", browser: "steady")
  steady.set_frame_rate(10)
  steady.click("Turn the sound off")
  steady.click("Start the belt")
  play(steady, if is_careless { careless } else { flawless })

  // The packer seals the careless player's boxes for them.
  tab = start_order_one()
  for i, size in if is_careless { [36] } else { flawless } {
    if i > 0 { reload_and_resume(tab) }
    for _ in 0..size {
      hurry_in(tab, 1)
      shown = lasting_words(tab)
      reload_and_resume(tab)
      expect tab.screen() == shown
    }

    tab.press("space")
  }

  wait(3s)
  expect tab.screen() == steady.screen()
}

test "a tab stores an order's game in just this form" {
  tab = start_order_one()
  hurry_in(tab, 6)
  tab.press("backspace")
  expect tab.stored(:session, "game")
    == `{"order":1,"is_daily":false,"pace":"weekday","box_sizes":[5],"on_bench":1,"has_taken_out":true}`
}

test "a saved game that can't be read, or that no play could give, means a fresh start" {
  tab = open_order_one()
  saved = `{"order":1,"is_daily":false,"pace":"weekday","box_sizes":[5],"on_bench":1}`
  reload_with(tab, saved)
  expect tally(tab) == Counts { air_shipped: 2, boxes: 1, to_come: 30 }
  for damaged in [
    "",
    `{}`,
    saved[..30],
    saved.replace("weekday", "sunday"),
    saved.replace("[5]", "[9]"),
    saved.replace("[5]", "[5,0]"),
    saved.replace("[5]", "[8,8,8,8,4]"),
    saved.replace(`"on_bench":1`, `"on_bench":-1`),
    saved.replace(`"order":1`, `"order":0`),
  ] {
    reload_with(tab, damaged)
    expect is_at_start(tab)
  }
}

test "once the browser stops saving, the game plays on, and a reload starts afresh" {
  tab = start_order_one()
  seal_boxes(tab, [1])
  hurry_in(tab, 1)
  tab.set_storage_full(true)
  tab.press("space")
  expect tally(tab) == Counts { air_shipped: 5, boxes: 2, to_come: 34 }
  tab.set_storage_full(each(true, false))
  tab.reload()
  expect is_at_start(tab)
}

test "a browser that won't save isn't trusted to have erased an earlier moment" {
  tab = start_order_one()
  seal_boxes(tab, [1])
  tab.set_storage_full(true)
  tab.reload()
  expect is_at_start(tab)
}
