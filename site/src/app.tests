import test_tabs { css, open_tab }

test "the latest Monday's curbs are counted and drawn" with test_tabs {
  tab = open_tab("/")
  expect tab.texts(css(".tally li")) == ["68 Collected", "3 Passed", "5 Missed", "3 Unknown"]
  expect tab.count(css(".curb[data-status]")) == 79
  expect tab.count(css(".curb[data-status=missed]")) == 5
}
