// A promise that the truck will come back for one bin.
import test_tabs { BrowserTab, css, open_tab }
import ../rules/calls { Decision }
import ../rules/notes { Notes }
import ../sample/wrenfield
import ./steps {
  block, calls_from_every_home, close_call, downloaded_rows, enter_call, figures,
  move_to_foundry_street, open_list, promise, states, store, tally,
}

with test_tabs

fn take_back(tab: BrowserTab, address: Str) {
  open_list(tab, "Calls")
  tab.click("Take back the promise to {address}")
}

// The name, the badge and the addresses of each curb on the list that has a promise.
fn promised(tab: BrowserTab, list: Str = "stops") -> List<Text> {
  tab.texts(css(".{list} button:has(.promises) > :is(strong, .badge, .promises)"))
}

fn promise_two_neighbors() -> BrowserTab {
  tab = open_tab("/")
  enter_call(tab, "17 Orchard Avenue", name: "Mr. Pell", words: "It’s still full.")
  promise(tab, "19 Orchard Avenue")
  promise(tab, "17 Orchard Avenue")
  tab
}

test "two promised bins on a collected curb are one stop, on the list and the sheet" {
  tab = promise_two_neighbors()
  expect tab.is_visible("Calls 5") and states(tab) == "Open Open Open Open Open Promised Promised"
  expect figures(tab) == "9 45" and tally(tab) == "68 3 5 3"
  tab.set_printing(each(false, true))
  expect promised(tab)
    == ["17–25 Orchard Avenue", "Promised", "Only 17 Orchard Avenue, 19 Orchard Avenue"]
  expect tab.has_text(css(".stops li:has(.promises)"), "Head south, with 2 bins on the right.")
  for private in ["Pell", "still full", "Tanaka", "No sign of the truck"] {
    expect not tab.screen().contains(private)
  }
}

test "the map numbers a promised stop as the list does, and marks just its promised bins" {
  tab = promise_two_neighbors()
  open_list(tab, "Return trip")
  expect tab.texts(css(".return-trip .pin")) == tab.texts(css(".stops .marker"))
  [number] = tab.texts(css(".stops li:has(.promises) .marker")) else panic("one stop is promised")
  tab.click(css(".return-trip .pin", text: number))
  expect tab.texts(css(".subject h2")) == ["17–25 Orchard Avenue"]

  // The block runs south from y = 318 for 128 m, and these homes are 34 and 49 m along it.
  expect tab.count(css(".promised-bin")) == 2
  for (address, y) in [(17, 353.0), (19, 368.0)] {
    drawn = tab.attribute(css("[data-address='{address} Orchard Avenue']"), "cy")
    expect drawn?.to_float()?.round() == y
  }
}

test "the download gives the promised addresses, and the curb is still collected" {
  rows = downloaded_rows(promise_two_neighbors())
  expect rows.filter(row => row[6] != "").map(row => [row[0], row[1], row[6]].join("|")) == [
    "Curb|Status|Promised",
    "17–25 Orchard Avenue|Collected|17 Orchard Avenue, 19 Orchard Avenue",
  ]
}

test "a promise can be taken back and undone, and belongs to its day" {
  tab = promise_two_neighbors()
  take_back(tab, "19 Orchard Avenue")
  expect figures(tab) == "9 44" and tab.is_visible("Calls 6")
  tab.click("Undo")
  expect figures(tab) == "9 45"
  tab.reload()
  expect figures(tab) == "9 45"
  tab.type("Day", "Monday, Dec 28, 2026")
  expect promised(tab) == [] and tab.is_visible("Return trip 3")
  open_list(tab, "Calls")
  expect states(tab) == "Open Open Open"
  expect not tab.texts(css(".calls strong")).has("17 Orchard Avenue")
}

test "a promise on an owed curb keeps its stop once the curb turns out to be collected" {
  tab = open_tab("/")
  promise(tab, "15 Foundry Street")
  expect figures(tab) == "8 43"
  expect promised(tab)
    == ["11–19 Foundry Street", "Missed", "Every bin, with a promise to 15 Foundry Street"]
  tab.click(css(".stops strong", text: "11–19 Foundry Street"))
  tab.click("Check that stretch")
  move_to_foundry_street(tab)
  expect figures(tab) == "8 39" and tally(tab) == "69 3 4 3"
  expect promised(tab) == ["11–19 Foundry Street", "Promised", "Only 15 Foundry Street"]
  take_back(tab, "15 Foundry Street")
  expect tab.texts(css(".calls li > button"))[1]
    == "2 15 Foundry Street Lifted A lift at 7:17 is tied to this bin."
  expect figures(tab) == "7 38"
}

test "a promise on an unknown curb is for that bin, until the unknown curbs are visited" {
  tab = open_tab("/")
  promise(tab, "22 Willow Drive")
  expect figures(tab) == "9 44" and tally(tab) == "68 3 5 3"
  expect promised(tab) == ["20–28 Willow Drive", "Promised", "Only 22 Willow Drive"]
  tab.click("Also visit the 3 unknown curbs")
  expect figures(tab) == "11 59"
  expect promised(tab)
    == ["20–28 Willow Drive", "Unknown", "Every bin, with a promise to 22 Willow Drive"]
}

test "promised addresses are in driving order where the numbers count down" {
  tab = open_tab("/")
  enter_call(tab, "26 Willow Drive")
  promise(tab, "22 Willow Drive")
  promise(tab, "26 Willow Drive")
  expect figures(tab) == "9 45" and promised(tab)[2] == "Only 26 Willow Drive, 22 Willow Drive"
}

test "a promised bin in a blocked street waits, and closing a call leaves its curb a stop" {
  tab = open_tab("/")
  enter_call(tab, "17 Orchard Avenue")
  promise(tab, "17 Orchard Avenue")
  block(tab, 17, "Orchard Avenue")
  expect figures(tab) == "8 43" and promised(tab) == []
  expect promised(tab, list: "waiting")
    == ["17–25 Orchard Avenue", "Promised", "Only 17 Orchard Avenue"]

  tab.click("Calls 6")
  close_call(tab, "13 Hill Road", note: "Told her we're coming")
  expect tab.is_visible("Calls 5") and figures(tab) == "8 43"
  expect tab.texts(css(".stops li")).any(it => it.contains("11–19 Hill Road Passed"))
}

test "a tab that slept through another's promise can't close, delete or reopen that call" {
  other = open_tab("/", browser: "elsewhere")
  enter_call(other, "17 Orchard Avenue")
  promise(other, "17 Orchard Avenue")
  tab = open_tab("/")
  enter_call(tab, "17 Orchard Avenue")
  verb = each("Close", "Delete", "Reopen")
  if verb == "Reopen" { close_call(tab, "17 Orchard Avenue") }
  tab.store(:local, "notebook", other.stored(:local, "notebook"), is_heard: false)
  tab.click("{verb} the call from 17 Orchard Avenue")
  if verb == "Close" { tab.click("Close call") }
  expect tab.is_visible("Nothing was changed, since another tab has changed that call.")
  tab.reload()
  expect figures(tab) == "9 44"
}

test "two tabs can each log and promise a call, and both are kept" {
  (first, second) = (open_tab("/"), open_tab("/"))
  enter_call(first, "17 Orchard Avenue")
  enter_call(second, "3 Hill Road")
  promise(second, "17 Orchard Avenue")
  promise(first, "3 Hill Road")
  expect figures(first) == "10 45" and figures(second) == "10 45"
}

test "every home in town can call and be promised, and each is on the list once" {
  set_time_limit(120s)
  town = wrenfield.town()
  homes = town.all_addresses()
  tab = open_tab("/")
  store(tab, Notes {
    calls: calls_from_every_home(),
    decisions: Map.of(homes, address => (address, Decision.promised)),
  })

  tab.reload()
  expect tab.count(css(".calls > li")) == homes.size and tab.is_visible("Calls 0")
  expect figures(tab) == "79 {homes.size}" and tally(tab) == "68 3 5 3"
  given = tab.texts(css(".promises")).flat_map(line => {
    addresses = line.replace("Only ", "").replace("Every bin, with a promise to ", "")
    addresses.split_text(", ").map(it => "{it}")
  })

  expect given.sorted() == homes.map(it => town.name(it)).sorted()
}
