import test_tabs { css, open_tab }

with test_tabs

test "the first visit takes over a shift that's under way" {
  tab = open_tab("/")
  expect tab.count(css(".lane")) == 5 and tab.count(css(".track .car")) == 12
  expect tab.is_visible("1 at the gate, 11 still in paint")
}
