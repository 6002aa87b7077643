// However a press is made, it counts once, at the moment when it goes down.
import test_tabs { BrowserTab, css, wait }

import ../playing { let_in, on_bench, start_order_one }

with test_tabs

type Means = mouse | finger | key(Text)

// Begins a press, keeps it down while the next item arrives, and lets go.
fn hold_through_an_arrival(tab: BrowserTab, target: Str, means: Means) {
  match means {
    :mouse => {
      tab.hover(target)
      tab.pointer_down()
      let_in(tab, 1)
      tab.pointer_up()
    }

    :finger => {
      tab.finger_down(target, 20.0, 10.0)
      let_in(tab, 1)
      tab.finger_up()
    }

    :key(name) => {
      tab.key_down(name)
      let_in(tab, 1)
      tab.key_up(name)
    }
  }
}

test "a press seals the box that's showing as it goes down, and no other" {
  set_time_limit(120s)
  tab = start_order_one()
  let_in(tab, 1)
  hold_through_an_arrival(
    tab,
    each("Seal the box", css(".bench svg")),
    each(Means.mouse, :finger, :key("space"), :key("enter")),
  )
  expect tab.texts(css(".tally dd"))[..3] == ["3", "1", "34"]
  expect on_bench(tab) == "Tiddler · 2 air"
}

test "a press hurries the item that's next as it goes down, and no other" {
  tab = start_order_one()
  pressed_at = Clock.now()
  hold_through_an_arrival(tab, "Hurry", each(Means.mouse, :finger, :key("left")))

  // Left alone, each of the first two items takes over three seconds.
  expect Clock.now() - pressed_at < 1s
  wait(2s)
  expect tab.texts(css(".slip")) == ["1 of 8 items"]
}

test "the mouse's other button is no press" {
  tab = start_order_one()
  let_in(tab, 1)
  tab.right_click(each("Seal the box", css(".bench svg"), "Hurry"))
  wait(1s)
  expect on_bench(tab) == "Tiddler · 3 air"
}

test "a counted click that no pointer made seals the box" {
  tab = start_order_one()
  let_in(tab, 1)
  tab.fire_event("Seal the box", "click")
  expect tab.texts(css(".tally dd"))[..3] == ["3", "1", "35"]
}

test "a counted click that no pointer made hurries one item" {
  tab = start_order_one()
  tab.fire_event("Hurry", "click")
  wait(2s)
  expect tab.texts(css(".slip")) == ["1 of 8 items"]
}
