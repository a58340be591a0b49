// What the page tests share: ways to set the page up, to work it, and to read it back. A new tab
// opens on January 4, whose incidents are listed in sample/days.stet.
import csv
import test_tabs { BoundingBox, BrowserTab, css, open_tab }
import ../rules/calls { Call }
import ../rules/notebook { Notebook, to_text }
import ../rules/notes { Notes }
import ../sample/wrenfield

// Setting up

// Opens the page with this text saved as its notebook.
pub fn open_with(saved: Str) -> BrowserTab {
  tab = open_tab("/")
  tab.store(:local, "notebook", saved)
  tab.reload()
  tab
}

// Opens the page on its return trip.
pub fn open_trip() -> BrowserTab {
  tab = open_tab("/")
  tab.click("Return trip 8")
  tab
}

// Saves these as January 4's notes, as another tab would.
pub fn store(tab: BrowserTab, notes: Notes) {
  var notebook = Notebook()
  notebook.write(0, notes)
  tab.store(:local, "notebook", to_text(notebook))
}

// The notebook as another tab would save it, after marking 22 Willow Drive as collected.
pub fn saved_elsewhere() -> Text? {
  other = open_tab("/", browser: "elsewhere")
  mark_collected(other, 22, "Willow Drive")
  other.stored(:local, "notebook")
}

pub fn calls_from_every_home() -> List<Call> {
  wrenfield.town().all_addresses().map(address => Call { address, name: "", words: "" })
}

// Working the page

pub fn open_list(tab: BrowserTab, name: Str) { tab.click(css("[role=tab]", showing: name)) }

// Selects the curb outside an address, by clicking the map.
pub fn click_curb(tab: BrowserTab, number: Int, street: Str) {
  tab.click(css("[data-curb='{wrenfield.curb_at(wrenfield.town(), number, street).index()}']"))
}

pub fn mark_collected(tab: BrowserTab, number: Int, street: Str) {
  click_curb(tab, number, street)
  tab.click("Mark collected")
}

// Marks the block outside an address as blocked, and goes back to the list that was open.
pub fn block(tab: BrowserTab, number: Int, street: Str) {
  click_curb(tab, number, street)
  tab.click("Mark blocked")
  tab.click("Back")
}

// Logs a call from the Calls tab.
pub fn enter_call(tab: BrowserTab, address: Str, name: Str = "", words: Str = "") {
  tab.type("Caller’s name", name)
  tab.type("What they said", words)
  tab.type("Caller’s address", address)
  tab.press("enter")
}

pub fn close_call(tab: BrowserTab, address: Str, note: Str = "") {
  tab.click("Close the call from {address}")
  tab.type("Closing note", note)
  tab.click("Close call")
}

pub fn promise(tab: BrowserTab, address: Str) {
  open_list(tab, "Calls")
  tab.click("Promise a return to {address}")
}

// Presses "Emptied after all" in Calls.
pub fn ring_back(tab: BrowserTab, address: Str) {
  open_list(tab, "Calls")
  tab.click("Emptied after all at {address}")
}

// Moves the open stretch from Tanner's Lane to the street that the truck was really on.
pub fn move_to_foundry_street(tab: BrowserTab) {
  tab.click(css("strong", text: "Move to 11–20 Foundry Street"))
}

// Reading it back

// The counts of collected, passed, missed and unknown curbs.
pub fn tally(tab: BrowserTab) -> Text { tab.texts(css(".tally strong")).join(" ") }

// Whether each call that shows is open, closed or promised.
pub fn states(tab: BrowserTab) -> Text { tab.texts(css(".decision .status")).join(" ") }

// Opens the return trip, and gives its counts of stops and bins.
pub fn figures(tab: BrowserTab) -> Text {
  open_list(tab, "Return trip")
  shown_figures(tab)[..2].join(" ")
}

// All the figures of the trip or the stretch that's showing. This presses nothing, so it also reads
// the driver's sheet.
pub fn shown_figures(tab: BrowserTab) -> List<Text> { tab.texts(css(".figures dd")) }

pub fn warns_of_unread_notes(tab: BrowserTab) -> Bool {
  tab.texts(css("[role=alert]")).any(it => it.contains("can’t read saved notes"))
}

// Downloads the curbs, and gives the file's rows, with the headings first.
pub fn downloaded_rows(tab: BrowserTab) -> List<List<Text>> {
  tab.click("Curbs 79")
  earlier = tab.downloads().size
  tab.click("Download every curb")
  file = tab.downloads().get(earlier) else panic("a file was downloaded")
  csv.rows(file.text(), ',')
}

pub fn encloses(outer: BoundingBox, inner: BoundingBox) -> Bool {
  outer.x <= inner.x
    and outer.y <= inner.y
    and inner.x + inner.width <= outer.x + outer.width
    and inner.y + inner.height <= outer.y + outer.height
}
