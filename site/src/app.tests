import test_tabs { css, open_tab }

with test_tabs

test "the first visit shows the sample plot" {
  tab = open_tab("/")
  expect tab.is_visible("Alder Brook sample · 0.99 acres · 150 trees")
  expect tab.count(css(".plan .crown")) == 150
}
