// Steps that the page tests share. They all use the latest Monday, whose incidents are listed in
// sample/days.stet.
import csv
import test_tabs { BoundingBox, BrowserTab, css }
import ../rules/town { Curb, Town }
import ../sample/wrenfield

// Selects the curb outside an address, by clicking the map.
pub fn click_curb(tab: BrowserTab, number: Int, street: Str) {
  tab.click(css("[data-curb='{wrenfield.curb_at(wrenfield.town(), number, street).index()}']"))
}

// The counts of collected, passed, missed and unknown curbs.
pub fn tally(tab: BrowserTab) -> Text { tab.texts(css(".tally strong")).join(" ") }

pub fn open_list(tab: BrowserTab, name: Str) { tab.click(css("[role=tab]", showing: name)) }

// Opens the return trip, and gives its counts of stops and bins.
pub fn figures(tab: BrowserTab) -> Text {
  open_list(tab, "Return trip")
  tab.texts(css(".figures dd"))[..2].join(" ")
}

// Downloads the curbs, and gives the file's rows, with the headings first.
pub fn downloaded_rows(tab: BrowserTab) -> List<List<Text>> {
  tab.click("Curbs 79")
  earlier = tab.downloads().size
  tab.click("Download every curb")
  file = tab.downloads().get(earlier) else panic("a file was downloaded")
  csv.rows(file.text(), ',')
}

pub fn encloses(outer: BoundingBox, inner: BoundingBox) -> Bool {
  outer.x <= inner.x
    and outer.y <= inner.y
    and inner.x + inner.width <= outer.x + outer.width
    and inner.y + inner.height <= outer.y + outer.height
}

// A path as a driver would tell it: its streets in order, with "turn" wherever it turns round.
pub fn streets_and_turns(town: Town, path: [Curb]) -> List<Text> {
  var told = List<Text>()
  for i in 1..path.size {
    if path[i].block == path[i - 1].block { told.push("turn") }
    told.push(town.street(path[i]))
  }

  without_repeats(told)
}

// The same, as it's understood by a driver who reads the directions to each stop, and then home.
pub fn understood(town: Town, stops: [Curb], directions: [Text]) -> List<Text> {
  var told = List<Text>()
  for i, words in directions {
    for sentence in words.split('.').map(it => "{it.trim()}") {
      if sentence.strip_prefix("Via ") is some(streets) {
        for street in streets.split_text(", ") { told.push(street) }
      }

      if sentence.starts_with("Turn round") { told.push("turn") }
      if sentence.starts_with("Head ") { told.push(town.street(stops[i])) }
    }
  }

  without_repeats(told)
}

fn without_repeats(words: [Text]) -> List<Text> {
  var kept = List<Text>()
  for word in words {
    if kept.last() != word { kept.push(word) }
  }

  kept
}

// Logs a call from the Calls tab.
pub fn enter_call(tab: BrowserTab, address: Str, name: Str = "", words: Str = "") {
  tab.type("Caller’s name", name)
  tab.type("What they said", words)
  tab.type("Caller’s address", address)
  tab.press("enter")
}

pub fn close_call(tab: BrowserTab, address: Str, note: Str = "") {
  tab.click("Close the call from {address}")
  tab.type("Closing note", note)
  tab.click("Close call")
}
