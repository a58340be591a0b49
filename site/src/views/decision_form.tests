import test_tabs { css, open_tab }
import ./steps { click_curb, close_call, enter_call, states, tally }

with test_tabs

test "a call is open until it's closed, which changes nothing about its curb" {
  tab = open_tab("/")
  expect states(tab) == "Open Open Open Open Open Open"
  close_call(tab, "13 Hill Road", note: " Told her we're coming ")
  close_call(tab, "19 Orchard Avenue")
  tab.reload()
  expect states(tab) == "Closed Open Open Open Open Closed" and tab.is_visible("Calls 4")
  expect tab.texts(css(".decision .recorded")) == ["“Told her we're coming”"]
  expect tally(tab) == "68 3 5 3" and tab.is_visible("Return trip 8")

  tab.click("Reopen the call from 13 Hill Road")
  expect states(tab) == "Open Open Open Open Open Closed" and tab.is_visible("Calls 5")
  tab.click("Undo")
  expect tab.texts(css(".decision .recorded")) == ["“Told her we're coming”"]
}

test "she can delete a call only if she logged it, and it's open" {
  tab = open_tab("/")
  enter_call(tab, "17 Orchard Avenue")
  enter_call(tab, "3 Hill Road")
  close_call(tab, "3 Hill Road")
  expect tab.count(css(".decision button", text: "Delete")) == 1
  tab.click("Reopen the call from 3 Hill Road")
  tab.click("Delete the call from 17 Orchard Avenue")
  expect tab.texts(css(".calls .marker, .calls strong"))[12..] == ["7", "3 Hill Road"]
  tab.click("Delete the call from 3 Hill Road")
  expect tab.is_visible("Calls 6") and tab.count(css(".call-marks .pin")) == 6
  tab.click("Undo")
  expect tab.is_visible("Calls 7")
}

test "a call can be decided from its curb's panel too" {
  tab = open_tab("/")
  click_curb(tab, 13, "Hill Road")
  close_call(tab, "13 Hill Road")
  expect states(tab) == "Closed" and tab.is_visible("Calls 5")
}

test "a half-written closing note doesn't follow her to another day" {
  tab = open_tab("/")
  tab.click("Close the call from 15 Foundry Street")
  expect tab.is_visible("Closing note")
  tab.type("Day", "Monday, Nov 30, 2026")
  expect not tab.is_visible("Closing note")
}
