import test_tabs { BrowserTab, css, open_tab }
import ./steps { click_curb, move_to_foundry_street, shown_figures, tally }

with test_tabs

fn open_the_lane() -> BrowserTab {
  tab = open_tab("/")
  tab.click("To check 5")
  tab.click(css(".open-checks li:first-child button"))
  tab
}

test "the doubtful stretch, the half-done curb and the curbs in the gap are listed" {
  tab = open_tab("/")
  tab.click("To check 5")
  expect tab.texts(css(".open-checks strong")) == [
    "Tanner’s Lane at 7:16",
    "11–23 Kiln Road",
    "20–28 Willow Drive",
    "10–18 Willow Drive",
    "1–11 Linden Street",
  ]
}

test "moving the stretch gives Foundry Street its lifts back, until the pin is removed" {
  tab = open_the_lane()
  move_to_foundry_street(tab)
  expect tally(tab) == "69 3 4 3" and tab.is_visible("11–19 Foundry Street is now collected.")
  expect tab.texts(css(".subject h2")) == ["Foundry Street"] and tab.is_visible("To check 4")
  tab.click("Remove pin")
  expect tally(tab) == "68 3 5 3" and tab.texts(css(".subject h2")) == ["Tanner’s Lane"]
}

test "keeping the stretch where it is confirms the miss" {
  tab = open_the_lane()
  tab.click(css("strong", text: "Keep on Tanner’s Lane (no homes)"))
  tab.click("Calls 6")
  expect tally(tab) == "68 3 5 3" and tab.texts(css(".calls .badge"))[1] == "It was missed"
}

test "a curb in doubt leads to its stretch" {
  tab = open_tab("/")
  click_curb(tab, 11, "Foundry Street")
  expect tab.texts(css(".visits strong")) == ["7:24, far side"]
  tab.click("Check that stretch")
  expect tab.is_visible("The truck lifted 4 bins here, but nobody lives on this side.")
}

test "once everything is settled, To check says so" {
  tab = open_the_lane()
  move_to_foundry_street(tab)
  for _ in 0..4 {
    tab.click("Back")
    tab.click(css(".open-checks li:first-child button"))
    tab.click("Mark collected")
  }

  tab.click("To check 0")
  expect tab.is_visible("Nothing is left in doubt. The return trip is ready.")
  expect tab.count(css(".settled-checks li")) == 5 and tally(tab) == "73 2 4 0"
}

test "a stretch shows its own figures, and how well each street fits" {
  tab = open_the_lane()

  // The echo pushes the readings 26 m south of a truck that's 2 m right of Foundry Street's middle.
  // The lane is 42 m away.
  expect shown_figures(tab) == ["14", "8 km/h", "4"]
  expect tab.texts(css(".options .muted")) == ["27 m away", "15 m away"]
}

test "pinning one reading beside a doubtful stretch doesn't settle the rest of it" {
  tab = open_tab("/")
  tab.type("Day", "Monday, Nov 30, 2026")

  // This is the short block of Cooper Street at the lane's east end, which has one reading.
  tab.click(css("[data-curb='54']"))
  tab.click(css(".visits button"))
  tab.click(css("strong", text: "Move to Tanner’s Lane (no homes)"))
  expect tab.texts(css(".subject .badge")) == ["Doubtful"] and tab.is_visible("Remove pin")
  expect tab.is_visible("To check 6")
  tab.click("Back")
  expect tab.texts(css(".calls .badge"))[0] == "Check first"
  click_curb(tab, 11, "Foundry Street")
  tab.click("Check that stretch")
  move_to_foundry_street(tab)
  expect tab.is_visible("11–19 Foundry Street is now collected.") and tab.is_visible("To check 5")
}

test "two blocks of one street can be told apart when moving a stretch" {
  tab = open_tab("/")
  tab.type("Day", "Monday, Nov 30, 2026")
  tab.click(css("[data-curb='54']"))
  tab.click(css(".visits button"))
  choices = tab.texts(css(".options strong"))
  expect choices.size == 6 and Set.of(choices).size == 6
}
