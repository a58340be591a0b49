// Print, and the driver's sheet, which is the return trip in the page's print styles.
import test_tabs { css }
import ./return_list { Printer }
import ./steps { block, encloses, open_trip, shown_figures }

with test_tabs

test "Print shows the whole map, and puts the replay away" {
  tab = open_trip()
  whole = tab.bounding_box(css(".return-trip .lane"))
  tab.click("Zoom in")
  tab.type("Time of day", "{7 * 3600 + 30 * 60}")
  expect tab.bounding_box(css(".return-trip .lane")) != whole and tab.count(css(".truck")) == 1
  tab.click("Print")
  expect tab.bounding_box(css(".return-trip .lane")) == whole and tab.count(css(".truck")) == 0
}

test "the driver's sheet has the day, each stop in order with the way to it, and what has to wait" {
  tab = open_trip()
  tab.click("Medlar Close is still blocked")
  tab.click("Print")
  tab.set_printing(true)
  expect tab.is_visible("Day") and shown_figures(tab) == ["6", "31", "3.5 km"]
  expect tab.texts(css(".stops .marker")) == ["1", "2", "3", "4", "5", "6"]
  expect tab.texts(css(".stops strong")) == [
    "1–9 Market Street", "11–19 Foundry Street", "11–23 Kiln Road", "2–8 Orchard Avenue",
    "11–19 Hill Road", "2–10 Market Street",
  ]

  expect tab.texts(css(".stops .status-badge"))
    == ["Missed", "Missed", "Passed", "Passed", "Passed", "Missed"]
  expect tab.texts(css(".stops .detail")) == [
    "Via Westgate. Head east, with 5 bins on the right.",
    "Via Baker Street. Head east, with 5 bins on the right.",
    "Via Cooper Street. Head east, with 7 bins on the right.",
    "Via Quay Road, Mill Bridge, Mill Road, Orchard Avenue. Head north, with 4 bins on the right.",
    "Via Beacon Road, Willow Drive, High Bridge, Chapel Street, Baker Street. Head east, with 5 bins on the right.",
    "Via Cooper Street, Chapel Street, Baker Street. Head west, with 5 bins on the right.",
  ]

  expect tab.texts(css(".waiting strong")) == ["1–11 Medlar Close", "2–12 Medlar Close"]
  expect tab.texts(css(".waiting .detail")) == ["Its block is closed.", "Its block is closed."]
  expect tab.texts(css(".closures small")) == ["A moving van was parked across it"]
}

test "the sheet has a heading for blocked streets only if one is blocked" {
  tab = open_trip()
  expect tab.is_visible("Blocked streets")
  tab.set_printing(true)
  expect not tab.is_visible("Blocked streets")
  tab.set_printing(false)
  tab.click("Medlar Close is still blocked")
  tab.set_printing(true)
  expect tab.is_visible("Blocked streets")
  expect tab.texts(css("h3 + .closures li"))
    == ["1–12 Medlar Close A moving van was parked across it"]
}

test "the sheet has none of the controls" {
  tab = open_trip()
  block(tab, 1, "Quince Close")
  controls = [
    "Print", "Undo", "Zoom in", "Replay", "Readings", "Calls 6", "Also visit the 3 unknown curbs",
    "Medlar Close is still blocked", "Block to close", css(".closures button"),
  ]

  expect controls.filter(it => not tab.is_visible(it)) == []
  tab.click("Print")
  tab.set_printing(true)
  expect controls.filter(it => tab.is_visible(it)) == []
}

test "a long sheet loses no stop from its map or its list, on upright or sideways paper" {
  tab = open_trip()
  tab.click("Also visit the 3 unknown curbs")
  tab.click("Zoom in")
  tab.click("Print")
  tab.set_printing(true)
  for (width, height) in [(720, 960), (960, 720)] {
    tab.resize(width, height)
    (map, list) = (tab.bounding_box(css(".map")), tab.bounding_box(css(".panel-body")))
    expect list.y >= map.y + map.height and not tab.overflows_horizontally(css("html"))
    expect tab.bounding_boxes(css(".return-trip .pin")).count(pin => encloses(map, pin)) == 11
    expect tab.bounding_boxes(css(".stops li")).count(stop => encloses(list, stop)) == 11
  }
}

type FakePrinter {}

FakePrinter is Printer {
  fn print(self) {}
}

test "Print asks the browser to print, once" with Printer = FakePrinter {} {
  tab = open_trip()
  expect Printer.print.calls.size == 0
  tab.click("Print")
  expect Printer.print.calls.size == 1
}
