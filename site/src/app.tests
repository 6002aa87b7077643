// A game as a player first meets it: the start screen, the packer at work, and sealing.
import test_tabs { css, open_tab, wait }

import ./test_helpers/playing { let_in, open_order_one, start_order_one }
import ./test_helpers/reading { Counts, coming_up, on_bench, tally }

with test_tabs

test "the primer shows gaps, a perfect fit and a disaster" {
  tab = open_tab("/")
  expect tab.texts(css(".primer b")) == ["3 air.", "0 air.", "67 air."]
}

test "the first goods can be read before the belt starts, and wait for it" {
  tab = open_order_one()
  wait(10s)
  expect tab.texts(css(".rider text")) == ["3×1", "2×2", "2×1", "5×2", "2×2"]
  expect coming_up(tab).starts_with("Coming up: banana, 3 by 1; alarm clock, 2 by 2;")
  expect on_bench(tab) == ""
}

test "the packer changes carton as the items arrive" {
  tab = start_order_one()
  for readout in [
    "Tiddler · 3 air", "Shoebox · 5 air", "Shoebox · 3 air", "Hatbox · 6 air", "Hatbox · 2 air",
    "Behemoth · 53 air",
  ] {
    let_in(tab, 1)
    expect on_bench(tab) == readout
  }
}

test "the button seals the box, and the next item starts another" {
  tab = start_order_one()
  let_in(tab, 2)
  tab.click("Seal the box")
  expect on_bench(tab) == "" and tab.texts(css(".cost")) == ["+5 air"]
  expect tab.count(css(".departing .piece")) == 2
  let_in(tab, 1)
  expect on_bench(tab) == "Tiddler · 4 air"
}

test "a click on the bench seals too" {
  tab = start_order_one()
  let_in(tab, 1)
  tab.click(css(".bench svg"))
  let_in(tab, 2)
  tab.click(css(".bench svg"))
  expect tab.texts(css(".cost")) == ["Perfect!"]
}

test "the packer's face follows the fit" {
  tab = start_order_one()
  let_in(tab, 1)
  tab.click("Seal the box")
  for mood in ["calm", "delighted", "uneasy", "uneasy", "aghast"] {
    let_in(tab, 1)
    expect tab.attribute(css(".packer"), "data-mood") == mood
  }
}

test "the packer warns that the slip is full, and then seals the box that he showed" {
  tab = start_order_one()
  let_in(tab, 8)
  expect tab.is_visible("The slip's full. I'll have to seal it.")
  expect on_bench(tab) == "Behemoth · 48 air"
  let_in(tab, 1)
  expect tally(tab) == Counts { air_shipped: 48, boxes: 1, to_come: 27 }
  expect on_bench(tab) == "Plank · 9 air"
}

test "in training, the packer says what one more item would do, and he's right" {
  set_time_limit(120s)
  tab = open_order_one()
  tab.click("Training")
  tab.click("Start the belt")
  let_in(tab, 3)
  expect tab.texts(css(".remark")) == ["One more: Hatbox, 6 air."]
  let_in(tab, 1)
  expect on_bench(tab) == "Hatbox · 6 air"
}

test "random clicks and keys never break the page" {
  set_time_limit(120s)
  tab = start_order_one()
  let_in(tab, 2)
  tab.run_random_steps(60)
}

test "the rack gives each carton's width and height" {
  expect open_tab("/").texts(css(".rack li"))
    == ["Tiddler 3×2", "Shoebox 4×3", "Plank 7×2", "Hatbox 5×5", "Behemoth 11×8"]
}

test "a screen reader is told what's in the box" {
  tab = start_order_one()
  expect tab.name_of(css(".bench svg")) == "The bench is empty"
  let_in(tab, 2)
  expect tab.name_of(css(".bench svg")) == "Shoebox with banana, alarm clock and 5 squares of air"
}

test "the carton is ruled into whole squares, each with a bubble for its air" {
  tab = start_order_one()
  let_in(tab, 1)
  for part in [".grid", ".bubbles"] {
    path = tab.attribute(css(".packing {part}"), "d") else panic("it's a path")
    corners = path.split('M').list()[1..].map(shape => Text(shape.cut('h').0.cut('m').0))
    expect corners == ["0 0", "10 0", "20 0", "0 10", "10 10", "20 10"]
  }
}
