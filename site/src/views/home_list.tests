import test_tabs { BrowserTab, css, open_tab, wait }
import ./steps { click_curb }

with test_tabs

// Opens a home's curb, and gives the answer in that home's row.
fn answer_for(tab: BrowserTab, number: Int, street: Str) -> Text {
  wait(1s)  // Two quick clicks on one curb would zoom the map.
  click_curb(tab, number, street)
  row = tab.texts(css(".homes li > :first-child")).find("{number} {street}") else return ""
  tab.texts(css(".homes .answer"))[row]
}

test "a curb lists its homes in driving order, and says that a lift may be a neighbor's" {
  tab = open_tab("/")
  click_curb(tab, 19, "Orchard Avenue")
  expect tab.texts(css(".homes li > :first-child"))
    == [17, 19, 21, 23, 25].map(number => "{number} Orchard Avenue")
  expect tab.texts(css(".homes .answer"))
    == ["No lift here", "Lifted at 7:59", "Lifted at 8:00", "Lifted at 8:00", "Lifted at 8:00"]
  expect tab.is_visible("Positions wobble, so a lift can be tied to a neighbor’s bin.")
}

test "each home gets the first answer that fits" {
  tab = open_tab("/")
  for (number, street, answer) in [
    (11, "Kiln Road", "Lifted at 7:06"),
    (13, "Kiln Road", "No lift here"),
    (9, "Linden Street", "Lifted at 8:08"),
    (1, "Linden Street", "Can’t tell yet"),
    (4, "Orchard Avenue", "It only passed"),
    (3, "Market Street", "It was missed"),
    (13, "Foundry Street", "Check first"),
  ] {
    expect (number, street, answer_for(tab, number, street)) == (number, street, answer)
  }
}

test "a home with no lift can't be told yet if a gap reaches its curb, though that's collected" {
  tab = open_tab("/")
  expect answer_for(tab, 40, "Willow Drive") == "Can’t tell yet"
  expect tab.texts(css(".subject .badge")) == ["Collected"]
}

test "her finding on a curb comes before its homes' lifts, or their lack of one" {
  tab = open_tab("/")
  click_curb(tab, 19, "Orchard Avenue")
  tab.click("Mark not collected")
  expect answer_for(tab, 19, "Orchard Avenue") == "It was missed"
  click_curb(tab, 11, "Kiln Road")
  tab.click("Mark collected")
  expect tab.texts(css(".homes .answer")) == List.filled(7, "The truck came")
  tab.click("Back")
  expect tab.texts(css(".calls .badge"))[5] == "It was missed"
}

test "a call can be logged from any home that has none yet" {
  tab = open_tab("/")
  click_curb(tab, 19, "Orchard Avenue")
  expect tab.texts(css(".homes li > :nth-child(3)"))
    == ["Log a call", "Call 6", "Log a call", "Log a call", "Log a call"]
  tab.click("Log a call from 23 Orchard Avenue")
  tab.type("What they said", "Still full")
  tab.click("Log call")
  tab.click("Log a call from 17 Orchard Avenue")
  tab.press("enter")
  expect tab.texts(css(".homes li > :nth-child(3)"))
    == ["Call 8", "Call 6", "Log a call", "Call 7", "Log a call"]
  expect tab.texts(css(".inspector .report"))[1..]
    == ["23 Orchard Avenue: “Still full”", "17 Orchard Avenue"]
  tab.click("Calls 8")
  expect tab.texts(css(".calls strong"))[6..] == ["23 Orchard Avenue", "17 Orchard Avenue"]
}
