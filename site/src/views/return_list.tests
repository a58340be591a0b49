import test_tabs { BrowserTab, css, open_tab }
import ../rules/notes { Notes }
import ../rules/review
import ../rules/roads { Roads }
import ../sample/days
import ../sample/wrenfield
import ./retelling { streets_and_turns, understood }
import ./steps {
  block, click_curb, downloaded_rows, encloses, move_to_foundry_street, open_list, shown_figures,
  tally,
}

with test_tabs

fn open_trip() -> BrowserTab {
  tab = open_tab("/")
  tab.click("Return trip 8")
  tab
}

test "every passed or missed curb is a stop, and the unknown ones can be added" {
  tab = open_trip()
  expect tab.texts(css(".stops strong")).sorted() == [
    "11–19 Foundry Street", "11–19 Hill Road", "11–23 Kiln Road", "1–11 Medlar Close",
    "1–9 Market Street", "2–10 Market Street", "2–12 Medlar Close", "2–8 Orchard Avenue",
  ]

  expect tab.count(css(".return-trip .pin")) == 8
  tab.click("Also visit the 3 unknown curbs")
  expect tab.is_visible("Return trip 11")
    and tab.texts(css(".stops strong")).has("20–28 Willow Drive")
}

test "with no curb owed there's no trip to print, until the unknown curbs are added" {
  tab = open_tab("/")
  tab.type("Day", "Monday, Nov 30, 2026")
  click_curb(tab, 11, "Foundry Street")
  tab.click("Check that stretch")
  move_to_foundry_street(tab)
  open_list(tab, "Return trip")
  expect tally(tab) == "74 0 0 5" and tab.is_visible("No curb needs a return trip.")
  expect not tab.is_visible("The way home") and tab.is_disabled("Print")

  tab.click("Also visit the 5 unknown curbs")
  expect shown_figures(tab) == ["5", "26", "2.6 km"]
  expect tab.is_visible("The way home") and tab.is_enabled("Print")
}

test "a blocked street leaves the trip, but its curbs stay on the list" {
  tab = open_trip()
  tab.click("Medlar Close is still blocked")

  // The blocks of this trip, measured from the junctions' positions, come to 3,530 m.
  expect shown_figures(tab) == ["6", "31", "3.5 km"]
  expect tab.texts(css(".stops .detail"))[3]
    == "Via Quay Road, Mill Bridge, Mill Road, Orchard Avenue. Head north, with 4 bins on the right."
  expect tab.texts(css(".waiting strong")) == ["1–11 Medlar Close", "2–12 Medlar Close"]
  expect tab.is_visible("Return trip 8") and tab.count(css(".roadblock")) == 1
  tab.click("Reopen 1–12 Medlar Close")
  expect tab.count(css(".waiting li")) == 0 and tab.count(css(".roadblock")) == 0
}

test "a curb behind a blocked street has to wait too" {
  tab = open_trip()
  block(tab, 1, "Damson Way")
  expect tab.texts(css(".waiting .detail"))
    == ["Every way to it is blocked.", "Every way to it is blocked."]
}

test "with both ways out of the depot blocked, everything waits" {
  tab = open_trip()
  block(tab, 1, "Foundry Street")
  block(tab, 17, "Westgate")
  expect tab.is_visible("The truck can’t get to any of these curbs yet.")
  expect tab.count(css(".waiting li")) == 8 and tab.count(css(".return-trip")) == 0
  expect tab.count(css(".way-home")) == 0
}

test "the depot's own drive can't be blocked" {
  tab = open_trip()
  click_curb(tab, 1, "Damson Way")
  expect tab.is_visible("Mark blocked")
  tab.click(css("[data-curb='0']"))
  expect not tab.is_visible("Mark blocked")
}

test "with one bridge closed the trip takes the other, and with both it stays in the old town" {
  tab = open_trip()
  expect tab.has_text(css(".stops"), "Mill Bridge")
  tab.type("Block to close", "mill br")
  tab.click("Mill Bridge (no homes)")
  expect not tab.has_text(css(".stops"), "Mill Bridge") and tab.count(css(".stops li")) == 8
  tab.type("Block to close", "high br")
  tab.click("High Bridge (no homes)")
  expect tab.texts(css(".waiting strong"))
    == ["1–11 Medlar Close", "2–12 Medlar Close", "2–8 Orchard Avenue"]
}

test "spaces at either end of a street's name don't hide its blocks" {
  tab = open_trip()
  offered = css(".block-chooser [role=option]")
  for typed in ["Hill Road ", "  Hill Road", "Hill Road\u{a0}"] {
    tab.type("Block to close", typed)
    expect tab.texts(offered) == ["1–10 Hill Road", "11–20 Hill Road", "21–30 Hill Road"]
  }

  tab.type("Block to close", " Westgate ")
  expect tab.texts(offered) == ["1–8 Westgate", "9–16 Westgate", "17–24 Westgate"]
  expect not tab.is_visible("No open block has that name.")
  tab.type("Block to close", "Hill Roads ")
  expect tab.texts(offered) == [] and tab.is_visible("No open block has that name.")
}

test "the trip on the map runs from the depot and back, and is numbered as the list is" {
  tab = open_trip()
  points = (tab.attribute(css(".return-trip .lane"), "d") else "").split('L').list()

  // The depot is at (70, 560). A path keeps 3.5 m to the right, and stops 7 m short.
  expect points.first() == "M73.1 552.8" and points.last() == "66.1 553.2"
  expect tab.texts(css(".return-trip .pin")) == tab.texts(css(".stops .marker"))
  tab.click(css(".return-trip .pin", text: "3"))
  expect tab.texts(css(".subject h2")) == ["11–23 Kiln Road"]
}

test "the reason for a closure is kept, and starts as the driver's" {
  tab = open_trip()
  click_curb(tab, 1, "Medlar Close")
  expect tab.value("What’s in the way") == "A moving van was parked across it"
  tab.type("What’s in the way", "Flooded")
  tab.press("enter")
  tab.click("Back")
  expect tab.texts(css(".closures small")) == ["Flooded"]
}

const lane_doubt = "The path puts 4 lifts on Tanner’s Lane that may belong here."

// The curbs on the list that say "Check first".
fn warned(tab: BrowserTab) -> List<Text> {
  cards = tab.texts(css(".stops li, .waiting li"))
  names = tab.texts(css(".stops strong, .waiting strong"))
  names.filter(
    name => cards.any(card => card.contains(" {name} ") and card.contains("Check first"))
  )
}

fn warned_in_download(tab: BrowserTab) -> List<Text> {
  downloaded_rows(tab).filter(row => row.join(" ").contains("Check first")).map(row => copy row[0])
}

test "the list and the sheet say to check a stop that a doubtful stretch may explain, and why" {
  tab = open_trip()
  expect tally(tab) == "68 3 5 3"
  tab.set_printing(each(false, true))
  expect shown_figures(tab)[..2] == ["8", "43"]
  expect warned(tab) == ["11–19 Foundry Street"]
  expect tab.texts(css(".stops li"))[1]
    == "2 11–19 Foundry Street Missed Check first {lane_doubt} Via Baker Street. Head east, with 5 bins on the right."
}

test "so does the download" {
  tab = open_trip()
  expect warned_in_download(tab) == ["11–19 Foundry Street"]
  expect downloaded_rows(tab).first_where(row => row[0] == "11–19 Foundry Street") == [
    "11–19 Foundry Street",
    "Missed",
    "0",
    "5",
    "The truck only went the other way, so its arm was on the far side of the street.",
    "Check first. {lane_doubt}",
    "",
  ]
}

test "the warning goes once the stretch is kept or moved" {
  (choice, stops, bins) = each(
    ("Keep on Tanner’s Lane (no homes)", "8", "43"),
    ("Move to 11–20 Foundry Street", "7", "38"),
  )
  tab = open_trip()
  expect warned(tab).size == 1
  tab.click(css(".stops strong", text: "11–19 Foundry Street"))
  tab.click("Check that stretch")
  tab.click(css("strong", text: choice))
  tab.click("Back")
  expect shown_figures(tab)[..2] == [stops, bins]
  expect warned(tab) == [] and warned_in_download(tab) == []
}

// The simulation knows which bins were really emptied.
test "on every Monday, the misses that carry a warning are just those that were really emptied" {
  set_time_limit(120s)
  town = wrenfield.town()
  planned = wrenfield.route(Roads(town)).stops
  tab = open_tab("/")
  var false_misses = 0
  for number, monday in tab.texts(css(".top option")) {
    // Chromium drops a page's downloads after the tenth, unless it's loaded afresh.
    if number == 6 { tab.reload() }
    tab.type("Day", monday)
    open_list(tab, "Return trip")
    emptied = days.make(town, planned, number).emptied.map(curb => wording.curb(town, curb))
    needless = tab.texts(css(".stops strong")).filter(name => emptied.has(name))
    expect (number, warned(tab)) == (number, needless)
    expect (number, warned_in_download(tab)) == (number, needless)
    false_misses += needless.size
  }

  expect false_misses == 6
}

test "a curb gets the warning though nobody called about it, and keeps it while it's out of reach" {
  tab = open_trip()
  click_curb(tab, 12, "Foundry Street")
  expect tab.count(css(".inspector .report")) == 0
  tab.click(css(".visits button"))
  tab.click(css("strong", text: "Move to Tanner’s Lane (no homes)"))
  tab.click("Back")
  if each(false, true) {
    block(tab, 12, "Foundry Street")
    expect tab.count(css(".waiting li")) == 2
  }

  both_sides: List<Text> = ["11–19 Foundry Street", "12–20 Foundry Street"]
  expect warned(tab).sorted() == both_sides and warned_in_download(tab).sorted() == both_sides
}

test "Print shows the whole map, and puts the replay away" {
  tab = open_trip()
  whole = tab.bounding_box(css(".return-trip .lane"))
  tab.click("Zoom in")
  tab.type("Time of day", "{7 * 3600 + 30 * 60}")
  expect tab.bounding_box(css(".return-trip .lane")) != whole and tab.count(css(".truck")) == 1
  tab.click("Print")
  expect tab.bounding_box(css(".return-trip .lane")) == whole and tab.count(css(".truck")) == 0
}

test "the driver's sheet has the day, each stop in order with the way to it, and what has to wait" {
  tab = open_trip()
  tab.click("Medlar Close is still blocked")
  tab.click("Print")
  tab.set_printing(true)
  expect tab.is_visible("Day") and shown_figures(tab) == ["6", "31", "3.5 km"]
  expect tab.texts(css(".stops .marker")) == ["1", "2", "3", "4", "5", "6"]
  expect tab.texts(css(".stops strong")) == [
    "1–9 Market Street", "11–19 Foundry Street", "11–23 Kiln Road", "2–8 Orchard Avenue",
    "11–19 Hill Road", "2–10 Market Street",
  ]

  expect tab.texts(css(".stops .status-badge"))
    == ["Missed", "Missed", "Passed", "Passed", "Passed", "Missed"]
  expect tab.texts(css(".stops .detail")) == [
    "Via Westgate. Head east, with 5 bins on the right.",
    "Via Baker Street. Head east, with 5 bins on the right.",
    "Via Cooper Street. Head east, with 7 bins on the right.",
    "Via Quay Road, Mill Bridge, Mill Road, Orchard Avenue. Head north, with 4 bins on the right.",
    "Via Beacon Road, Willow Drive, High Bridge, Chapel Street, Baker Street. Head east, with 5 bins on the right.",
    "Via Cooper Street, Chapel Street, Baker Street. Head west, with 5 bins on the right.",
  ]

  expect tab.texts(css(".waiting strong")) == ["1–11 Medlar Close", "2–12 Medlar Close"]
  expect tab.texts(css(".waiting .detail")) == ["Its block is closed.", "Its block is closed."]
  expect tab.texts(css(".closures small")) == ["A moving van was parked across it"]
}

test "the list and the sheet say where to turn round, and end with the way home" {
  tab = open_trip()
  tab.set_printing(each(false, true))
  expect tab.texts(css(".stops strong"))[4] == "2–12 Medlar Close"
  expect tab.texts(css(".stops .detail"))[4]
    == "Turn round at the end of Medlar Close. Head north, with 6 bins on the right."
  expect tab.texts(css(".stops + .way-home")) == ["The way home Via Westgate, Depot Drive."]

  // It isn't a stop.
  expect tab.count(css(".stops li")) == 8 and shown_figures(tab)[0] == "8"
}

test "on every Monday, the list's words give the whole trip, with every turn round" {
  set_time_limit(120s)
  roads = Roads(wrenfield.town())
  (town, planned) = (roads.town, wrenfield.route(roads).stops)
  tab = open_trip()
  for number, monday in tab.texts(css(".top option")) {
    tab.type("Day", monday)
    back =
      review.review(roads, planned, days.make(town, planned, number).shift, Notes {}).return_trip
    words = tab.texts(css(".stops .detail, .way-home p"))
    expect (number, understood(town, back.stops, words))
      == (number, streets_and_turns(town, back.path))
  }
}

test "the sheet has a heading for blocked streets only if one is blocked" {
  tab = open_trip()
  expect tab.is_visible("Blocked streets")
  tab.set_printing(true)
  expect not tab.is_visible("Blocked streets")
  tab.set_printing(false)
  tab.click("Medlar Close is still blocked")
  tab.set_printing(true)
  expect tab.is_visible("Blocked streets")
  expect tab.texts(css("h3 + .closures li"))
    == ["1–12 Medlar Close A moving van was parked across it"]
}

test "the sheet has none of the controls" {
  tab = open_trip()
  block(tab, 1, "Quince Close")
  controls = [
    "Print", "Undo", "Zoom in", "Replay", "Readings", "Calls 6", "Also visit the 3 unknown curbs",
    "Medlar Close is still blocked", "Block to close", css(".closures button"),
  ]

  expect controls.filter(it => not tab.is_visible(it)) == []
  tab.click("Print")
  tab.set_printing(true)
  expect controls.filter(it => tab.is_visible(it)) == []
}

test "a long sheet loses no stop from its map or its list, on upright or sideways paper" {
  tab = open_trip()
  tab.click("Also visit the 3 unknown curbs")
  tab.click("Zoom in")
  tab.click("Print")
  tab.set_printing(true)
  for (width, height) in [(720, 960), (960, 720)] {
    tab.resize(width, height)
    (map, list) = (tab.bounding_box(css(".map")), tab.bounding_box(css(".panel-body")))
    expect list.y >= map.y + map.height and not tab.overflows_horizontally(css("html"))
    expect tab.bounding_boxes(css(".return-trip .pin")).count(pin => encloses(map, pin)) == 11
    expect tab.bounding_boxes(css(".stops li")).count(stop => encloses(list, stop)) == 11
  }
}

test "each street's name is on a plate over the trip's line, on the map and the sheet" {
  tab = open_tab("/")
  names = tab.texts(css(".street-names text"))
  expect names.has("Orchard Avenue") and tab.count(css(".street-names rect")) == 0
  tab.click("Return trip 8")
  tab.set_printing(each(false, true))

  // What comes later in a drawing is on top.
  expect tab.texts(css(".return-trip ~ .street-names rect + text")) == names
  plates = tab.bounding_boxes(css(".street-names rect"))
  for i, name in tab.bounding_boxes(css(".street-names text")) {
    expect (names[i], encloses(plates[i], name)) == (names[i], true)
  }
}

test "a roadblock doesn't cover its street's name" {
  tab = open_trip()
  block(tab, 17, "Orchard Avenue")
  sign = tab.bounding_box(css(".roadblock"))
  plate = tab.bounding_boxes(css(".street-names g", showing: "Orchard Avenue"))[1]
  expect plate.y >= sign.y + sign.height - 1.0
}

type FakePrinter {}

FakePrinter is Printer {
  fn print(self) {}
}

test "Print asks the browser to print, once" with Printer = FakePrinter {} {
  tab = open_trip()
  expect Printer.print.calls.size == 0
  tab.click("Print")
  expect Printer.print.calls.size == 1
}
