// The warning on a call whose curb the truck can't get to.
import random
import test_tabs { BrowserTab, css, open_tab }
import ../rules/calls { Call, Decision }
import ../rules/notes { Closure, Notes }
import ../rules/roads { Roads }
import ../rules/town { Address }
import ../sample/days
import ../sample/wrenfield
import ./steps {
  block, calls_from_every_home, click_curb, close_call, enter_call, figures, open_list, ring_back,
  store,
}
import ./wording

with test_tabs

const closed = "Out of reach Its block is closed."
const cut_off = "Out of reach Every way to it is blocked."

// The address of each call that has the warning, and then the warning.
fn warnings(tab: BrowserTab) -> List<Text> {
  open_list(tab, "Calls")
  tab.texts(css(".calls > li:has(.out-of-reach) :is(strong, .out-of-reach)"))
}

test "a call on a blocked street says Out of reach, promised or not, until the block is open" {
  tab = open_tab("/")
  open_list(tab, "Return trip")
  tab.click("Medlar Close is still blocked")
  expect warnings(tab) == ["9 Medlar Close", closed]
  expect tab.texts(css("#call-4 > button .badge")) == ["It was missed"]
  click_curb(tab, 9, "Medlar Close")
  expect tab.texts(css(".call :is(.status, .out-of-reach)")) == [closed, "Open"]

  tab.click("Promise a return to 9 Medlar Close")
  expect tab.texts(css(".call :is(.status, .out-of-reach)")) == [closed, "Promised"]
  expect warnings(tab) == ["9 Medlar Close", closed] and figures(tab) == "6 31"

  tab.click("Reopen 1–12 Medlar Close")
  expect figures(tab) == "8 43" and warnings(tab) == []
  expect tab.texts(css("#call-4 .status")) == ["Promised"]
}

test "a call on a collected curb or behind a blocked street says Out of reach, unless it's closed" {
  tab = open_tab("/")
  enter_call(tab, "1 Damson Way")
  block(tab, 1, "Damson Way")
  expect warnings(tab) == ["9 Medlar Close", cut_off, "1 Damson Way", closed]
  expect tab.texts(css("#call-7 > button .badge")) == ["Lifted"]
  close_call(tab, "9 Medlar Close")
  expect warnings(tab) == ["1 Damson Way", closed]
}

test "a call can say both Check first and Out of reach, until its block is reopened" {
  tab = open_tab("/")
  block(tab, 15, "Foundry Street")
  expect warnings(tab) == ["15 Foundry Street", closed]
  expect tab.texts(css("#call-2 > button .badge")) == ["Check first"] and figures(tab) == "7 38"
  click_curb(tab, 15, "Foundry Street")
  tab.click("Reopen block")
  expect figures(tab) == "8 43"
}

test "Emptied after all takes an unknown curb that's out of reach off the list, but not its closure" {
  tab = open_tab("/")
  block(tab, 22, "Willow Drive")
  open_list(tab, "Return trip")
  tab.click("Also visit the 3 unknown curbs")
  expect tab.is_visible("Return trip 11") and figures(tab) == "10 54"
  expect tab.texts(css(".waiting :is(strong, .badge)")) == ["20–28 Willow Drive", "Unknown"]
  expect warnings(tab) == ["22 Willow Drive", closed]

  ring_back(tab, "22 Willow Drive")
  expect tab.texts(css("#call-3 .status")) == ["Closed"] and warnings(tab) == []
  expect tab.is_visible("Return trip 10") and figures(tab) == "10 54"
  expect tab.texts(css(".closures .recorded")) == ["20–28 Willow Drive"]
}

// Every curb has a call, whatever its status. The more blocks are closed, the more are cut off.
test "whichever blocks are closed, a call warns just as Return trip would of a promise to it" {
  set_time_limit(120s)
  town = wrenfield.town()
  planned = wrenfield.route(Roads(town)).stops
  var notes = Notes {
    calls: planned.map(curb => Call { address: Address { curb, home: 0 }, name: "", words: "" }),
  }

  callers = notes.all_calls(town, days.make(town, planned, 0).calls).map(it => it.address)
  promises = Map.of(callers, address => (address, Decision.promised))
  tab = open_tab("/")
  var rng = random.new(1), reasons = Set<Text>()
  for count in [0, 2, 6, 12, 18, 24, 40] {
    notes.closures = []
    for _ in 0..count {
      notes.close_block(Closure { block: rng.below(town.blocks.size), reason: "" })
    }

    store(tab, Notes { ..notes, decisions: promises })
    open_list(tab, "Return trip")
    (waiting, why) = (tab.texts(css(".waiting strong")), tab.texts(css(".waiting .detail")))
    var expected = List<Text>()
    for address in callers {
      at = waiting.find(wording.curb(town, address.curb)) else continue
      expected += [town.name(address), "Out of reach {why[at]}"]
      reasons.add(why[at])
    }

    expect (count, warnings(tab)) == (count, expected)
    store(tab, notes)
    expect (count, warnings(tab)) == (count, expected)
    store(tab, Notes { ..notes, decisions: Map.of(callers, it => (it, Decision.closed(""))) })
    expect (count, warnings(tab)) == (count, [])
  }

  expect reasons.size == 2
}

test "with a call from every home and the truck shut in, every call warns" {
  set_time_limit(120s)
  town = wrenfield.town()
  calls = calls_from_every_home()
  tab = open_tab("/")
  store(tab, Notes {
    calls,
    closures: [(1, "Foundry Street"), (17, "Westgate")].map(((number, street)) => Closure {
      block: wrenfield.curb_at(town, number, street).block,
      reason: "",
    }),
  })

  tab.click("Promise a return to 26 Willow Drive")
  expect tab.is_visible("Calls {calls.size - 1}") and tab.count(css(".out-of-reach")) == calls.size
}
