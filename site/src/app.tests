import test_tabs { css, open_tab }

test "the page opens on a pattern" with test_tabs {
  tab = open_tab("/")
  expect tab.count(css(".wall path")) >= 4
}
