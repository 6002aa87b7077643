import test_tabs { css, open_tab, wait }

import ./playing { coming_up, let_in, on_bench, start_order_one }

with test_tabs

test "the primer shows gaps, a perfect fit and a disaster" {
  tab = open_tab("/")
  expect tab.texts(css(".primer b")) == ["3 air.", "0 air.", "67 air."]
}

test "the first goods can be read before the belt starts, and wait for it" {
  tab = open_tab("/?order=1")
  wait(10s)
  expect tab.texts(css(".rider text")) == ["3×1", "2×2", "2×1", "5×2", "2×2"]
  expect coming_up(tab).starts_with("Coming up: banana, 3 by 1; alarm clock, 2 by 2;")
  expect on_bench(tab) == ""
}

test "the packer changes carton as the items arrive" {
  tab = start_order_one()
  for readout in [
    "Tiddler · 3 air", "Shoebox · 5 air", "Shoebox · 3 air", "Hatbox · 6 air", "Hatbox · 2 air",
    "Behemoth · 53 air",
  ] {
    let_in(tab, 1)
    expect on_bench(tab) == readout
  }
}

test "the button seals the box, and the next item starts another" {
  tab = start_order_one()
  let_in(tab, 2)
  tab.click("Seal the box")
  expect on_bench(tab) == "" and tab.texts(css(".cost")) == ["+5 air"]
  let_in(tab, 1)
  expect on_bench(tab) == "Tiddler · 4 air"
}

test "a click on the bench seals too" {
  tab = start_order_one()
  let_in(tab, 1)
  tab.click(css(".bench svg"))
  let_in(tab, 2)
  tab.click(css(".bench svg"))
  expect tab.texts(css(".cost")) == ["Perfect!"]
}
