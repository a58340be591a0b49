// A whole morning's work on January 4. README.md walks through the first part of it.
import test_tabs { BrowserTab, css, open_tab }
import ./views/steps {
  enter_call, figures, move_to_foundry_street, open_list, promise, ring_back, shown_figures, tally,
}

with test_tabs

// Makes four changes, and ends on the return trip.
fn work_through_the_example() -> BrowserTab {
  tab = open_tab("/")
  expect tally(tab) == "68 3 5 3"
  open_list(tab, "To check")
  tab.click(css(".open-checks strong", text: "Tanner’s Lane at 7:16"))
  move_to_foundry_street(tab)
  expect tally(tab) == "69 3 4 3" and figures(tab) == "7 38"

  tab.click("Medlar Close is still blocked")
  expect figures(tab) == "5 26"

  open_list(tab, "Calls")
  enter_call(tab, "17 Orchard Avenue")
  expect tab.texts(css("#call-7 .badge")) == ["No lift here"]
  promise(tab, "17 Orchard Avenue")
  open_list(tab, "Return trip")
  tab
}

test "README.md's example ends with the driver's sheet that it describes" {
  tab = work_through_the_example()
  if each(false, true) {
    tab.click("Print")
    tab.set_printing(true)
  }

  expect shown_figures(tab) == ["6", "27", "3.6 km"]
  expect tab.texts(css(".waiting strong")) == ["1–11 Medlar Close", "2–12 Medlar Close"]
}

fn expect_all_six_changes(tab: BrowserTab) {
  open_list(tab, "Return trip")
  expect tally(tab) == "70 3 4 2" and shown_figures(tab) == ["8", "38", "3.8 km"]
  open_list(tab, "To check")
  expect tab.texts(css(".settled-checks :is(strong, .badge)"))
    == ["Foundry Street at 7:16", "Pinned", "20–28 Willow Drive", "Collected"]
}

test "a morning's six changes add up, and can all be undone and redone" {
  tab = work_through_the_example()
  ring_back(tab, "22 Willow Drive")
  open_list(tab, "Return trip")
  tab.click("Also visit the 2 unknown curbs")
  expect_all_six_changes(tab)

  for _ in 0..6 { tab.click("Undo") }
  expect tally(tab) == "68 3 5 3" and figures(tab) == "8 43" and tab.is_disabled("Undo")
  for _ in 0..6 { tab.click("Redo") }
  expect_all_six_changes(tab)
}
