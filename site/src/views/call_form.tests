import test_tabs { BrowserTab, css, open_tab, role }
import ./steps { enter_call }

with test_tabs

fn fields(tab: BrowserTab) -> List<Text> {
  ["Caller’s address", "Caller’s name", "What they said"].map(label => tab.value(label))
}

test "a logged call is numbered after the day's own, answered, and marked on the map" {
  tab = open_tab("/")
  enter_call(tab, "  17 orchard   AVENUE", name: " Mr. Pell ", words: "It’s still full. ")
  expect tab.texts(css(".calls li > button"))[6..] == [
    "7 17 Orchard Avenue No lift here 4 of 5 bins were lifted at 7:59. No lift is tied to this one.",
  ]

  expect tab.is_visible("Calls 7") and fields(tab) == ["", "", ""]
  expect tab.texts(css(".call-marks .pin")) == ["1", "2", "3", "4", "5", "6", "7"]
  tab.click(css(".call-marks .pin", text: "7"))
  expect tab.texts(css(".inspector .report")) == [
    "Mrs. Tanaka, 19 Orchard Avenue: “No sign of the truck today.”",
    "Mr. Pell, 17 Orchard Avenue: “It’s still full.”",
  ]
}

test "a home that has a call is shown that call, and nothing is added" {
  tab = open_tab("/")
  enter_call(tab, "17 Orchard Avenue")
  saved = tab.stored(:local, "notebook")
  expect tab.count(css(".repeat")) == 0
  for address in ["19 Orchard Avenue", "17 Orchard Avenue"] {
    enter_call(tab, address, name: "Somebody else")
    expect tab.texts(css(".calls .current strong")) == [address]
    expect tab.is_focused(css(".calls .current"))
    expect tab.texts(css(".current .repeat"))
      == ["This home already has a call, so nothing was added."]
  }

  expect tab.is_visible("Calls 7") and tab.stored(:local, "notebook") == saved
  tab.click("Undo")
  expect tab.is_visible("Calls 6") and tab.is_disabled("Undo")
}

test "an address that the town lacks is refused, and her typing stays" {
  tab = open_tab("/")
  for typed in ["99 Orchard Avenue", "1 Tanner's Lane", "Orchard Avenue"] {
    enter_call(tab, typed, name: "Mr. Pell", words: "Full")
    expect tab.texts(css(".call-form [role=alert]"))
      == ["Wrenfield has no home at “{typed}”. An address is a house number and a street."]
    expect fields(tab) == [typed, "Mr. Pell", "Full"]
  }

  enter_call(tab, " ")
  expect tab.is_visible("Type the caller’s address first.")
  expect tab.is_visible("Calls 6") and tab.is_disabled("Undo")
  tab.type("Caller’s address", "1")
  expect tab.count(css(".call-form [role=alert]")) == 0
}

test "a suggestion fills in the address" {
  tab = open_tab("/")
  tab.type("Caller’s address", "40 wil")
  tab.click(role(:option, "40 Willow Drive"))
  expect fields(tab) == ["40 Willow Drive", "", ""]
  tab.click("Log call")

  // Its curb is collected, so the reason is the gap and not the curb's count of lifts.
  expect tab.texts(css(".calls li > button"))[6..] == [
    "7 40 Willow Drive Can’t tell yet There are no readings from 8:04 to 8:08, when the truck could have been here. Outside that gap, 5 of 6 bins were lifted at 8:03.",
  ]
}

test "a call belongs to its day" {
  tab = open_tab("/")
  enter_call(tab, "17 Orchard Avenue")
  tab.type("Day", "Monday, Dec 28, 2026")
  expect not tab.texts(css(".calls strong")).has("17 Orchard Avenue")
  tab.type("Day", "Monday, Jan 4, 2027")
  expect tab.texts(css(".calls strong")).last() == "17 Orchard Avenue"
}
