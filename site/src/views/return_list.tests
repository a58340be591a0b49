import test_tabs { css, open_tab }
import ../rules/notes { Notes }
import ../rules/review
import ../rules/roads { Roads }
import ../sample/days
import ../sample/wrenfield
import ./retelling { streets_and_turns, understood }
import ./steps { click_curb, move_to_foundry_street, open_list, open_trip, shown_figures, tally }

with test_tabs

test "every passed or missed curb is a stop, and the unknown ones can be added" {
  tab = open_trip()
  expect tab.texts(css(".stops strong")).sorted() == [
    "11–19 Foundry Street", "11–19 Hill Road", "11–23 Kiln Road", "1–11 Medlar Close",
    "1–9 Market Street", "2–10 Market Street", "2–12 Medlar Close", "2–8 Orchard Avenue",
  ]

  expect tab.count(css(".return-trip .pin")) == 8
  tab.click("Also visit the 3 unknown curbs")
  expect tab.is_visible("Return trip 11")
    and tab.texts(css(".stops strong")).has("20–28 Willow Drive")
}

test "with no curb owed there's no trip to print, until the unknown curbs are added" {
  tab = open_tab("/")
  tab.type("Day", "Monday, Nov 30, 2026")
  click_curb(tab, 11, "Foundry Street")
  tab.click("Check that stretch")
  move_to_foundry_street(tab)
  open_list(tab, "Return trip")
  expect tally(tab) == "74 0 0 5" and tab.is_visible("No curb needs a return trip.")
  expect not tab.is_visible("The way home") and tab.is_disabled("Print")

  tab.click("Also visit the 5 unknown curbs")
  expect shown_figures(tab) == ["5", "26", "2.6 km"]
  expect tab.is_visible("The way home") and tab.is_enabled("Print")
}

test "the list and the sheet say where to turn round, and end with the way home" {
  tab = open_trip()
  tab.set_printing(each(false, true))
  expect tab.texts(css(".stops strong"))[4] == "2–12 Medlar Close"
  expect tab.texts(css(".stops .detail"))[4]
    == "Turn round at the end of Medlar Close. Head north, with 6 bins on the right."
  expect tab.texts(css(".stops + .way-home")) == ["The way home Via Westgate, Depot Drive."]

  // It isn't a stop.
  expect tab.count(css(".stops li")) == 8 and shown_figures(tab)[0] == "8"
}

test "on every Monday, the list's words give the whole trip, with every turn round" {
  set_time_limit(120s)
  roads = Roads(wrenfield.town())
  (town, planned) = (roads.town, wrenfield.route(roads).stops)
  tab = open_trip()
  for number, monday in tab.texts(css(".top option")) {
    tab.type("Day", monday)
    back =
      review.review(roads, planned, days.make(town, planned, number).shift, Notes {}).return_trip
    words = tab.texts(css(".stops .detail, .way-home p"))
    expect (number, understood(town, back.stops, words))
      == (number, streets_and_turns(town, back.path))
  }
}
