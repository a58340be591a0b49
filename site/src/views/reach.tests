// The warning on a call whose curb the truck can't get to.
import test_tabs { BrowserTab, css, open_tab }
import ./steps { click_curb, close_call, enter_call, figures, open_list }

with test_tabs

const closed = "Out of reach Its block is closed."
const cut_off = "Out of reach Every way to it is blocked."

// The address of each call that has the warning, and then the warning.
fn warnings(tab: BrowserTab) -> List<Text> {
  open_list(tab, "Calls")
  tab.texts(css(".calls > li:has(.out-of-reach) :is(strong, .out-of-reach)"))
}

test "a call on a blocked street says so, before and after a promise, until the block is open" {
  tab = open_tab("/")
  open_list(tab, "Return trip")
  tab.click("Medlar Close is still blocked")
  expect warnings(tab) == ["9 Medlar Close", closed]
  expect tab.texts(css("#call-4 > button .badge")) == ["It was missed"]
  click_curb(tab, 9, "Medlar Close")
  expect tab.texts(css(".call :is(.status, .out-of-reach)")) == ["Open", closed]

  tab.click("Promise a return to 9 Medlar Close")
  expect tab.texts(css(".call :is(.status, .out-of-reach)")) == ["Promised", closed]
  expect warnings(tab) == ["9 Medlar Close", closed] and figures(tab) == "6 31"

  tab.click("Reopen 1–12 Medlar Close")
  expect figures(tab) == "8 43" and warnings(tab) == []
  expect tab.texts(css("#call-4 .status")) == ["Promised"]
}

test "so does one on a collected curb or behind a blocked street, unless it's closed" {
  tab = open_tab("/")
  enter_call(tab, "1 Damson Way")
  click_curb(tab, 1, "Damson Way")
  tab.click("Mark blocked")
  expect warnings(tab) == ["9 Medlar Close", cut_off, "1 Damson Way", closed]
  expect tab.texts(css("#call-7 > button .badge")) == ["Lifted"]
  close_call(tab, "9 Medlar Close")
  expect warnings(tab) == ["1 Damson Way", closed]
}
