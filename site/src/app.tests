import test_tabs { css, open_tab }

with test_tabs

test "a first visit draws the example" {
  tab = open_tab("/")
  expect tab.count(css("#plan .tape")) == 29
  expect tab.count(css("#plan .double")) == 1
  expect tab.is_visible("V1 Uncertain") and tab.is_visible("Sedan (approx.)")
}
