import test_tabs { css, open_tab }
import ./views/steps { click_curb, tally }

with test_tabs

test "the latest Monday's curbs are counted and drawn" {
  tab = open_tab("/")
  expect tab.texts(css(".tally li")) == ["68 Collected", "3 Passed", "5 Missed", "3 Unknown"]
  expect tab.count(css(".curb[data-status]")) == 79
  expect tab.count(css(".curb[data-status=missed]")) == 5
}

test "another day can be opened, and is still open after a reload" {
  tab = open_tab("/")
  tab.type("Day", "Monday, Dec 28, 2026")
  tab.reload()
  expect tab.texts(css(".tally li")) == ["73 Collected", "3 Passed", "0 Missed", "3 Unknown"]
}

test "the keys do what the help says" {
  tab = open_tab("/")
  click_curb(tab, 22, "Willow Drive")
  tab.click("Mark collected")
  tab.press("ctrl+z")
  expect tally(tab) == "68 3 5 3"
  tab.press("ctrl+shift+z")
  expect tally(tab) == "69 3 5 2"
  tab.press("escape")
  expect not tab.is_visible("Back") and tab.is_focused(css("#review"))
  tab.press("p")
  expect tab.is_visible("Pause")
  tab.press("p")
  tab.press("?")
  expect tab.count(css(".help .meanings dd")) == 4
  expect tab.has_text(css(".help .meanings"), "shows the truck standing, at 0 km/h.")
  tab.click("Close")
  expect tab.count(css(".help")) == 0
}

test "a p in a note doesn't start the replay" {
  tab = open_tab("/")
  click_curb(tab, 22, "Willow Drive")
  tab.press_in("How you know", "p")
  expect tab.is_visible("Replay")
}

test "every list fits a phone" {
  set_time_limit(120s)
  tab = open_tab("/")
  tab.resize(390, 800)
  for list in ["To check 5", "Return trip 8", "Curbs 79", "Calls 6"] {
    tab.click(list)
    expect not tab.overflows_horizontally(css("html"))
  }
}

test "on every day, each curb has one status, and the return list has all that were passed or missed" {
  set_time_limit(120s)
  tab = open_tab("/")
  mondays = tab.texts(css(".top option"))
  expect mondays.size == 12
  for monday in mondays {
    tab.type("Day", monday)
    counts = tab.texts(css(".tally strong")).map(it => it.to_int() else panic("it's a count"))
    expect counts.sum() == 79
    tab.click("Return trip {counts[1] + counts[2]}")
    expect tab.count(css(".stops li")) == counts[1] + counts[2]
  }
}

test "nothing that someone does at random breaks the page" {
  set_time_limit(180s)
  open_tab("/").run_random_steps(60)
}
