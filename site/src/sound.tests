import test_tabs { css }

import ./playing { let_in, start_order_one }

test "the sound stays off once it's turned off, and Space goes on sealing" with test_tabs {
  tab = start_order_one()
  tab.click("Turn the sound off")
  let_in(tab, 1)
  tab.press("space")
  expect tab.texts(css(".cost")) == ["+3 air"]
  tab.reload()
  expect tab.is_visible("Turn the sound on")
}
