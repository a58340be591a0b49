import test_tabs { BrowserTab, css, open_tab, wait }
import ./views/steps { click_curb }

with test_tabs

fn caption(tab: BrowserTab) -> Text { tab.texts(css(".caption")).join("") }

test "a replay runs a minute each second, and stays put while it's paused" {
  tab = open_tab("/")
  expect caption(tab) == "1,231 readings and 355 lifts, 7:00 to 8:45. Taller bars are faster."
  tab.set_frame_rate(5)
  tab.click("Replay")
  wait(2700ms)
  tab.click("Pause")
  wait(5s)
  expect caption(tab).starts_with("7:02 · Baker Street, heading south")
  expect tab.is_checked("Matched path") and tab.count(css(".truck .body")) == 1
  tab.click("Show whole day")
  expect tab.count(css(".truck")) == 0
}

test "in the gap, the truck is nowhere" {
  tab = open_tab("/")
  tab.type("Time of day", "{8 * 3600 + 6 * 60}")
  expect caption(tab) == "8:06 · No signal"
  expect tab.count(css(".truck .body")) == 0 and tab.count(css(".last-seen")) == 1
}

test "a replay stops at the depot, and then starts over" {
  tab = open_tab("/")
  tab.set_frame_rate(5)
  tab.type("Time of day", "{8 * 3600 + 44 * 60}")
  tab.click("Replay")
  wait(4s)
  expect caption(tab) == "8:45 · Depot Drive, heading south · stopped"
  expect tab.count(css(".truck .body")) == 1
  tab.click("Replay")
  expect caption(tab).starts_with("7:00 · Depot Drive, heading north")
}

test "watching a stretch pauses at its end, and another day ends the replay" {
  tab = open_tab("/")
  tab.set_frame_rate(5)
  click_curb(tab, 11, "Foundry Street")
  tab.click("Check that stretch")
  tab.click("Watch this stretch")
  wait(10s)
  expect caption(tab).starts_with("7:17 · Tanner’s Lane") and tab.is_visible("Replay")
  tab.type("Day", "Monday, Dec 28, 2026")
  expect tab.count(css(".truck")) == 0
}

test "the chart colors the three runs that only passed, and shades the gap" {
  tab = open_tab("/")
  expect tab.count(css(".bar[data-status=passed]")) == 3
  expect tab.attribute(css(".chart .gap"), "width") == "195"
}

test "the fastest replay runs four minutes each second" {
  tab = open_tab("/")
  tab.set_frame_rate(5)
  tab.type("Replay speed", "240×")
  tab.click("Replay")
  wait(2450ms)
  expect caption(tab).starts_with("7:09")
}
