import test_tabs { BrowserTab, css, open_tab }
import ./steps { click_curb }

with test_tabs

fn open_trip() -> BrowserTab {
  tab = open_tab("/")
  tab.click("Return trip 8")
  tab
}

fn block(tab: BrowserTab, number: Int, street: Str) {
  click_curb(tab, number, street)
  tab.click("Mark blocked")
  tab.click("Back")
}

test "every passed or missed curb is a stop, and the unknown ones can be added" {
  tab = open_trip()
  expect tab.texts(css(".stops strong")).sorted() == [
    "11–19 Foundry Street", "11–19 Hill Road", "11–23 Kiln Road", "1–11 Medlar Close",
    "1–9 Market Street", "2–10 Market Street", "2–12 Medlar Close", "2–8 Orchard Avenue",
  ]

  expect tab.count(css(".return-trip .pin")) == 8
  tab.click("Also visit the 3 unknown curbs")
  expect tab.is_visible("Return trip 11")
    and tab.texts(css(".stops strong")).has("20–28 Willow Drive")
}

test "a blocked street leaves the trip, but its curbs stay on the list" {
  tab = open_trip()
  tab.click("Medlar Close is still blocked")

  // The blocks of this trip, measured from the junctions' positions, come to 3,530 m.
  expect tab.texts(css(".figures dd")) == ["6", "31", "3.5 km"]
  expect tab.texts(css(".stops .detail"))[3]
    == "Via Quay Road, Mill Bridge, Mill Road, Orchard Avenue. Head north, with 4 bins on the right."
  expect tab.texts(css(".waiting strong")) == ["1–11 Medlar Close", "2–12 Medlar Close"]
  expect tab.is_visible("Return trip 8") and tab.count(css(".roadblock")) == 1
  tab.click("Reopen 1–12 Medlar Close")
  expect tab.count(css(".waiting li")) == 0 and tab.count(css(".roadblock")) == 0
}

test "a curb behind a blocked street has to wait too" {
  tab = open_trip()
  block(tab, 1, "Damson Way")
  expect tab.texts(css(".waiting .detail"))
    == ["Every way to it is blocked.", "Every way to it is blocked."]
}

test "with both ways out of the depot blocked, everything waits" {
  tab = open_trip()
  block(tab, 1, "Foundry Street")
  block(tab, 17, "Westgate")
  expect tab.is_visible("The truck can’t get to any of these curbs yet.")
  expect tab.count(css(".waiting li")) == 8 and tab.count(css(".return-trip")) == 0
}

test "the depot's own drive can't be blocked" {
  tab = open_trip()
  click_curb(tab, 1, "Damson Way")
  expect tab.is_visible("Mark blocked")
  tab.click(css("[data-curb='0']"))
  expect not tab.is_visible("Mark blocked")
}

test "with one bridge closed the trip takes the other, and with both it stays in the old town" {
  tab = open_trip()
  expect tab.has_text(css(".stops"), "Mill Bridge")
  tab.type("Block to close", "mill br")
  tab.click("Mill Bridge (no homes)")
  expect not tab.has_text(css(".stops"), "Mill Bridge") and tab.count(css(".stops li")) == 8
  tab.type("Block to close", "high br")
  tab.click("High Bridge (no homes)")
  expect tab.texts(css(".waiting strong"))
    == ["1–11 Medlar Close", "2–12 Medlar Close", "2–8 Orchard Avenue"]
}

test "the trip on the map runs from the depot and back, and is numbered as the list is" {
  tab = open_trip()
  points = (tab.attribute(css(".return-trip .lane"), "d") else "").split('L').list()

  // The depot is at (70, 560). A path keeps 3.5 m to the right, and stops 7 m short.
  expect points.first() == "M73.1 552.8" and points.last() == "66.1 553.2"
  expect tab.texts(css(".return-trip .pin")) == tab.texts(css(".stops .marker"))
  tab.click(css(".return-trip .pin", text: "3"))
  expect tab.texts(css(".subject h2")) == ["11–23 Kiln Road"]
}

test "the reason for a closure is kept, and starts as the driver's" {
  tab = open_trip()
  click_curb(tab, 1, "Medlar Close")
  expect tab.value("What’s in the way") == "A moving van was parked across it"
  tab.type("What’s in the way", "Flooded")
  tab.press("enter")
  tab.click("Back")
  expect tab.texts(css(".closures small")) == ["Flooded"]
}
