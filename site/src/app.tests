import test_tabs { css, open_tab }

with test_tabs

test "the latest Monday's curbs are counted and drawn" {
  tab = open_tab("/")
  expect tab.texts(css(".tally li")) == ["68 Collected", "3 Passed", "5 Missed", "3 Unknown"]
  expect tab.count(css(".curb[data-status]")) == 79
  expect tab.count(css(".curb[data-status=missed]")) == 5
}

test "another day can be opened, and is still open after a reload" {
  tab = open_tab("/")
  tab.type("Day", "Monday, Dec 28, 2026")
  tab.reload()
  expect tab.texts(css(".tally li")) == ["73 Collected", "3 Passed", "0 Missed", "3 Unknown"]
}
