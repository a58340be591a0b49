// The warning on a stop that a doubtful stretch may explain: on the list, the sheet and the
// download.
import test_tabs { BrowserTab, css, open_tab }
import ../rules/roads { Roads }
import ../sample/days
import ../sample/wrenfield
import ./steps { block, click_curb, downloaded_rows, open_list, open_trip, shown_figures, tally }
import ./wording

with test_tabs

const lane_doubt = "The path puts 4 lifts on Tanner’s Lane that may belong here."

// The curbs on the list that say "Check first".
fn warned(tab: BrowserTab) -> List<Text> {
  cards = tab.texts(css(".stops li, .waiting li"))
  names = tab.texts(css(".stops strong, .waiting strong"))
  names.filter(
    name => cards.any(card => card.contains(" {name} ") and card.contains("Check first"))
  )
}

fn warned_in_download(tab: BrowserTab) -> List<Text> {
  downloaded_rows(tab).filter(row => row.join(" ").contains("Check first")).map(row => copy row[0])
}

test "the list and the sheet say to check a stop that a doubtful stretch may explain, and why" {
  tab = open_trip()
  expect tally(tab) == "68 3 5 3"
  tab.set_printing(each(false, true))
  expect shown_figures(tab)[..2] == ["8", "43"]
  expect warned(tab) == ["11–19 Foundry Street"]
  expect tab.texts(css(".stops li"))[1]
    == "2 11–19 Foundry Street Missed Check first {lane_doubt} Via Baker Street. Head east, with 5 bins on the right."
}

test "the download says to check a curb that a doubtful stretch may explain, and why" {
  tab = open_trip()
  expect warned_in_download(tab) == ["11–19 Foundry Street"]
  expect downloaded_rows(tab).first_where(row => row[0] == "11–19 Foundry Street") == [
    "11–19 Foundry Street",
    "Missed",
    "0",
    "5",
    "The truck only went the other way, so its arm was on the far side of the street.",
    "Check first. {lane_doubt}",
    "",
  ]
}

test "Check first goes from the list and the download once the stretch is kept or moved" {
  (choice, stops, bins) = each(
    ("Keep on Tanner’s Lane (no homes)", "8", "43"),
    ("Move to 11–20 Foundry Street", "7", "38"),
  )
  tab = open_trip()
  expect warned(tab).size == 1
  tab.click(css(".stops strong", text: "11–19 Foundry Street"))
  tab.click("Check that stretch")
  tab.click(css("strong", text: choice))
  tab.click("Back")
  expect shown_figures(tab)[..2] == [stops, bins]
  expect warned(tab) == [] and warned_in_download(tab) == []
}

// The simulation knows which bins were really emptied.
test "on every Monday, the misses that say Check first are just those that were really emptied" {
  set_time_limit(120s)
  town = wrenfield.town()
  planned = wrenfield.route(Roads(town)).stops
  tab = open_tab("/")
  var false_misses = 0
  for number, monday in tab.texts(css(".top option")) {
    // Chromium drops a page's downloads after the tenth, unless it's loaded afresh.
    if number == 6 { tab.reload() }
    tab.type("Day", monday)
    open_list(tab, "Return trip")
    emptied = days.make(town, planned, number).emptied.map(curb => wording.curb(town, curb))
    needless = tab.texts(css(".stops strong")).filter(name => emptied.has(name))
    expect (number, warned(tab)) == (number, needless)
    expect (number, warned_in_download(tab)) == (number, needless)
    false_misses += needless.size
  }

  expect false_misses == 6
}

test "a curb says Check first though nobody called about it, even while it's out of reach" {
  tab = open_trip()
  click_curb(tab, 12, "Foundry Street")
  expect tab.count(css(".inspector .report")) == 0
  tab.click(css(".visits button"))
  tab.click(css("strong", text: "Move to Tanner’s Lane (no homes)"))
  tab.click("Back")
  if each(false, true) {
    block(tab, 12, "Foundry Street")
    expect tab.count(css(".waiting li")) == 2
  }

  both_sides: List<Text> = ["11–19 Foundry Street", "12–20 Foundry Street"]
  expect warned(tab).sorted() == both_sides and warned_in_download(tab).sorted() == both_sides
}
