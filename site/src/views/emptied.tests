// The button "Emptied after all", for a resident who rings back.
import test_tabs { BrowserTab, css, open_tab }
import ../rules/notes { Notes }
import ../rules/verdicts { Finding, Outcome }
import ../sample/wrenfield
import ./steps {
  calls_from_every_home, click_curb, close_call, downloaded_rows, encloses, enter_call, figures,
  open_list, ring_back, states, store, tally,
}

with test_tabs

const willow_finding = "You marked this curb as collected. “22 Willow Drive rang back”"
const nothing_lifted = "The record shows nothing lifted there, so it can’t be marked as collected."
const her_finding = "You marked it as not collected, and your finding stands."

// A call's answer, its state and any closing note, from Calls.
fn call(tab: BrowserTab, number: Int) -> List<Text> {
  open_list(tab, "Calls")
  tab.texts(css("#call-{number} :is(.badge, .status, .recorded)"))
}

// Opens a caller's curb, and gives the finding on its panel.
fn finding(tab: BrowserTab, address: Str) -> Text? {
  open_list(tab, "Calls")
  tab.click(css(".calls strong", text: address))
  tab.texts(css(".task .recorded")).first()
}

fn warning(address: Str, reason: Str = nothing_lifted) -> Text {
  "The call from {address} is closed, but its curb stays on the return list. {reason}"
}

test "Emptied after all closes the call, and marks its unknown curb as collected" {
  tab = open_tab("/")
  ring_back(tab, "22 Willow Drive")
  expect call(tab, 3) == ["The truck came", "Closed", "“Emptied after all”"]
  expect states(tab) == "Open Open Closed Open Open Open"
  expect not tab.is_visible("Emptied after all at 22 Willow Drive")
  expect tab.is_visible("Calls 5") and tab.is_visible("To check 4") and tally(tab) == "69 3 5 2"
  expect tab.count(css(".curb[data-status=collected]")) == 69
  expect not tab.is_visible(warning("22 Willow Drive"))
  expect finding(tab, "22 Willow Drive") == willow_finding
  expect tab.texts(css(".subject > *")) == ["20–28 Willow Drive", "Collected"]
  expect figures(tab) == "8 43"
}

test "Emptied after all changes the download in its curb's row alone" {
  tab = open_tab("/")
  before = downloaded_rows(tab)
  ring_back(tab, "22 Willow Drive")
  changed = downloaded_rows(tab).filter(row => not before.has(row))
  expect changed.map(row => row[..2].join("|")) == ["20–28 Willow Drive|Collected"]
}

test "Emptied after all is one step, which lasts through a reload and belongs to its day" {
  tab = open_tab("/")
  open_list(tab, "Return trip")
  tab.click("Also visit the 3 unknown curbs")
  expect figures(tab) == "11 59"
  ring_back(tab, "22 Willow Drive")
  expect figures(tab) == "10 54"

  tab.click("Undo")
  expect figures(tab) == "11 59" and tab.is_visible("Calls 6")
  expect finding(tab, "22 Willow Drive") is none
  expect tab.texts(css(".subject .badge")) == ["Unknown"]

  tab.click("Redo")
  tab.reload()
  expect figures(tab) == "10 54" and tab.is_visible("Calls 5")
  expect call(tab, 3) == ["The truck came", "Closed", "“Emptied after all”"]
  expect finding(tab, "22 Willow Drive") == willow_finding
  tab.type("Day", "Monday, Dec 28, 2026")
  expect tally(tab) == "73 3 0 3"
}

test "Emptied after all on a collected curb only closes the call, and the homes keep their answers" {
  tab = open_tab("/")
  ring_back(tab, "19 Orchard Avenue")
  expect call(tab, 6) == ["Lifted", "Closed", "“Emptied after all”"]
  expect tab.is_visible("Calls 5") and tally(tab) == "68 3 5 3"
  expect finding(tab, "19 Orchard Avenue") is none
  expect tab.texts(css(".homes .answer"))[..2] == ["No lift here", "Lifted at 7:59"]
}

test "Emptied after all can be pressed on the curb's panel, for a call that she logged" {
  tab = open_tab("/")
  enter_call(tab, "1 Linden Street")
  click_curb(tab, 1, "Linden Street")
  tab.click("Emptied after all at 1 Linden Street")
  expect tab.texts(css(".subject > *")) == ["1–11 Linden Street", "Collected"]
  expect tab.is_visible("You marked this curb as collected. “1 Linden Street rang back”")
  expect tally(tab) == "69 3 5 2" and tab.is_visible("Calls 6")
  expect call(tab, 3) == ["Can’t tell yet", "Open"]
}

test "reopening a call leaves the finding that Emptied after all made" {
  tab = open_tab("/")
  ring_back(tab, "22 Willow Drive")
  tab.click("Reopen the call from 22 Willow Drive")
  expect tab.is_visible("Calls 6") and tally(tab) == "69 3 5 2"
  expect finding(tab, "22 Willow Drive") == willow_finding
}

test "withdrawing the finding that Emptied after all made leaves the call closed" {
  tab = open_tab("/")
  ring_back(tab, "22 Willow Drive")
  click_curb(tab, 22, "Willow Drive")
  tab.click("Withdraw finding")
  expect tally(tab) == "68 3 5 3"
  expect call(tab, 3) == ["Can’t tell yet", "Closed", "“Emptied after all”"]
}

test "Emptied after all leaves a neighbor's call open, and a press on that keeps the first finding" {
  tab = open_tab("/")
  enter_call(tab, "26 Willow Drive")
  ring_back(tab, "22 Willow Drive")
  expect tab.is_visible("Calls 6") and call(tab, 7) == ["The truck came", "Open"]
  ring_back(tab, "26 Willow Drive")
  expect tab.is_visible("Calls 5") and finding(tab, "26 Willow Drive") == willow_finding
  tab.click("Undo")
  expect call(tab, 7) == ["The truck came", "Open"] and tally(tab) == "69 3 5 2"
}

test "a call that's closed or promised doesn't offer Emptied after all" {
  tab = open_tab("/")
  buttons = css(".decision button", text: "Emptied after all")
  expect tab.count(buttons) == 6
  close_call(tab, "13 Hill Road")
  tab.click("Promise a return to 22 Willow Drive")
  expect tab.count(buttons) == 4
}

test "Emptied after all leaves a curb with no lift and no gap on the return list, and says why" {
  (number, address, answer) = each(
    (1, "13 Hill Road", "It only passed"),
    (2, "15 Foundry Street", "Check first"),
    (4, "9 Medlar Close", "It was missed"),
  )

  tab = open_tab("/")
  ring_back(tab, address)
  expect tab.is_visible(warning(address))
  expect call(tab, number) == [answer, "Closed", "“Emptied after all”"]
  expect tally(tab) == "68 3 5 3" and figures(tab) == "8 43"
  expect finding(tab, address) is none
}

test "Emptied after all leaves a curb with too few lifts on the list, until she marks it by hand" {
  tab = open_tab("/")
  enter_call(tab, "11 Kiln Road")
  enter_call(tab, "13 Kiln Road")
  ring_back(tab, "11 Kiln Road")
  expect tally(tab) == "68 3 5 3" and tab.is_visible("To check 5")
  expect tab.is_visible(warning("11 Kiln Road", "Too few bins were lifted there: 1 of 7."))
  expect not tab.screen().contains(nothing_lifted)
  expect call(tab, 7) == ["Lifted", "Closed", "“Emptied after all”"]
  expect call(tab, 8) == ["No lift here", "Open"]
  expect figures(tab) == "8 43" and finding(tab, "11 Kiln Road") is none
  tab.click("Mark collected")
  expect tally(tab) == "69 2 5 3" and figures(tab) == "7 36"
}

test "Emptied after all marks an unknown curb as collected, even if too few of its lifts were seen" {
  tab = open_tab("/")
  tab.type("Day", "Monday, Nov 23, 2026")
  enter_call(tab, "11 Kiln Road")
  expect tally(tab) == "73 0 2 4"
  ring_back(tab, "11 Kiln Road")
  expect tally(tab) == "74 0 2 3"
  expect finding(tab, "11 Kiln Road")
    == "You marked this curb as collected. “11 Kiln Road rang back”"
  expect tab.has_text(css(".reason"), "Outside that gap, 4 of 7 bins were lifted")
}

test "Emptied after all keeps her finding of not collected, with its note and its stop" {
  tab = open_tab("/")
  click_curb(tab, 22, "Willow Drive")
  tab.type("How you know", "Went and saw 26 still full")
  tab.click("Mark not collected")
  ring_back(tab, "22 Willow Drive")
  expect tally(tab) == "68 3 6 2" and tab.is_visible(warning("22 Willow Drive", her_finding))
  tab.reload()
  expect tab.is_visible("Calls 5") and tally(tab) == "68 3 6 2" and figures(tab) == "9 48"
  expect finding(tab, "22 Willow Drive")
    == "You marked this curb as not collected. “Went and saw 26 still full”"
}

test "Emptied after all keeps her finding over enough lifts, and Undo only reopens the call" {
  tab = open_tab("/")
  click_curb(tab, 19, "Orchard Avenue")
  tab.click("Mark not collected")
  ring_back(tab, "19 Orchard Avenue")
  expect call(tab, 6) == ["It was missed", "Closed", "“Emptied after all”"]
  expect tally(tab) == "67 3 6 3" and tab.is_visible(warning("19 Orchard Avenue", her_finding))
  tab.click("Undo")
  expect call(tab, 6) == ["It was missed", "Open"] and tally(tab) == "67 3 6 3"
  expect finding(tab, "19 Orchard Avenue") == "You marked this curb as not collected."
}

test "with no lift, Emptied after all keeps her finding, and cites it unless it's set aside" {
  (outcome, reason) =
    each((Outcome.not_collected, her_finding), (Outcome.collected, nothing_lifted))
  curb = wrenfield.curb_at(wrenfield.town(), 13, "Hill Road")
  tab = open_tab("/")
  store(tab, Notes { findings: [Finding { curb, outcome, note: "Saw a photo" }] })
  before = finding(tab, "13 Hill Road") else panic("she has made one")
  ring_back(tab, "13 Hill Road")
  expect tab.is_visible(warning("13 Hill Road", reason))
  expect finding(tab, "13 Hill Road") == before and figures(tab) == "8 43"
}

test "Emptied after all keeps the stop for a neighbor's promised bin" {
  tab = open_tab("/")
  enter_call(tab, "26 Willow Drive")
  tab.click("Promise a return to 26 Willow Drive")
  ring_back(tab, "22 Willow Drive")
  expect tally(tab) == "69 3 5 2" and figures(tab) == "9 44"
  expect tab.texts(css(".promises")) == ["Only 26 Willow Drive"]
}

// A tab that hasn't heard of what `other` has saved.
fn asleep_beside(other: BrowserTab) -> BrowserTab {
  tab = open_tab("/")
  tab.store(:local, "notebook", other.stored(:local, "notebook"), is_heard: false)
  tab
}

test "Emptied after all does nothing in a tab that slept through another's decision on the call" {
  address = each("22 Willow Drive", "13 Hill Road")
  other = open_tab("/", browser: "elsewhere")
  if each(true, false) {
    close_call(other, address)
  } else {
    other.click("Promise a return to {address}")
  }

  tab = asleep_beside(other)
  ring_back(tab, address)
  expect tab.is_visible("Nothing was changed, since another tab has changed that call.")
  expect not tab.is_visible(warning(address))
  expect tab.stored(:local, "notebook") == other.stored(:local, "notebook")
}

test "Emptied after all keeps a finding of collected that its tab slept through" {
  other = open_tab("/", browser: "elsewhere")
  enter_call(other, "26 Willow Drive")
  ring_back(other, "26 Willow Drive")
  tab = asleep_beside(other)
  ring_back(tab, "22 Willow Drive")
  expect tab.is_visible("Calls 5")
  expect finding(tab, "22 Willow Drive")
    == "You marked this curb as collected. “26 Willow Drive rang back”"
}

test "Emptied after all keeps a finding of not collected that its tab slept through" {
  other = open_tab("/", browser: "elsewhere")
  click_curb(other, 19, "Orchard Avenue")
  other.click("Mark not collected")
  tab = asleep_beside(other)
  ring_back(tab, "19 Orchard Avenue")
  expect call(tab, 6) == ["It was missed", "Closed", "“Emptied after all”"]
  expect tab.is_visible(warning("19 Orchard Avenue", her_finding))
}

test "Emptied after all changes nothing while there are saved notes that can't be read" {
  tab = open_tab("/")
  tab.store(:local, "notebook", "Not JSON")
  ring_back(tab, "22 Willow Drive")
  expect tab.is_visible("Nothing was changed, since there are saved notes that can’t be read.")
  expect tab.is_visible("Calls 6") and tab.stored(:local, "notebook") == "Not JSON"
}

test "a double click on Emptied after all is one press" {
  tab = open_tab("/")
  if each(false, true) { click_curb(tab, 22, "Willow Drive") }
  tab.double_click("Emptied after all at 22 Willow Drive")
  expect tab.is_visible("Calls 5") and tally(tab) == "69 3 5 2"
  tab.click("Undo")
  expect tab.is_disabled("Undo")
}

test "a call's four buttons fit on a phone, in Calls and on its curb's panel" {
  set_time_limit(120s)
  tab = open_tab("/")
  tab.resize(each(320, 390), 800)
  enter_call(tab, "1 Linden Street")
  for card in ["#call-7", ".call"] {
    if card == ".call" { tab.click(css("#call-7 strong")) }
    edge = tab.bounding_box(css(card))
    expect tab.bounding_boxes(css("{card} .decision button")).count(it => encloses(edge, it)) == 4
    expect not tab.overflows_horizontally(css("html"))
  }
}

test "nothing of Emptied after all shows on the driver's sheet, even where its curb is still a stop" {
  set_time_limit(120s)
  tab = open_tab("/")
  enter_call(tab, "26 Willow Drive")
  tab.click("Promise a return to 26 Willow Drive")
  ring_back(tab, "22 Willow Drive")
  ring_back(tab, "13 Hill Road")
  traces = ["Emptied after all", "rang back", "22 Willow Drive", warning("13 Hill Road")]
  expect traces.all(it => tab.screen().contains(it))
  open_list(tab, "Return trip")
  tab.set_printing(true)
  expect tab.is_visible("20–28 Willow Drive") and tab.is_visible("11–19 Hill Road")
  expect traces.filter(it => tab.screen().contains(it)) == []
}

test "with a call from every home, Emptied after all closes just one, and changes just its curb" {
  set_time_limit(120s)
  calls = calls_from_every_home()
  tab = open_tab("/")
  store(tab, Notes { calls })
  ring_back(tab, "26 Willow Drive")
  expect tab.is_visible("Calls {calls.size - 1}") and tally(tab) == "69 3 5 2"
}
