import test_tabs { css, open_tab }

with test_tabs

test "the primer shows gaps, a perfect fit and a disaster" {
  tab = open_tab("/")
  expect tab.texts(css(".primer b")) == ["3 air.", "0 air.", "67 air."]
}
