import test_tabs { BrowserTab, open_tab }
import ./views/steps { click_curb, tally }

with test_tabs

fn mark_collected(tab: BrowserTab, number: Int, street: Str) {
  click_curb(tab, number, street)
  tab.click("Mark collected")
}

test "a change can be undone and redone" {
  tab = open_tab("/")
  expect tab.is_disabled("Undo")
  mark_collected(tab, 22, "Willow Drive")
  tab.click("Undo")
  expect tally(tab) == "68 3 5 3"
  tab.click("Redo")
  expect tally(tab) == "69 3 5 2"
}

test "each day has its own notes, and Undo doesn't cross between them" {
  tab = open_tab("/")
  mark_collected(tab, 22, "Willow Drive")
  tab.type("Day", "Monday, Dec 28, 2026")
  expect tally(tab) == "73 3 0 3" and tab.is_disabled("Undo")
  tab.type("Day", "Monday, Jan 4, 2027")
  expect tally(tab) == "69 3 5 2"
}

test "two tabs add to the same notes, and neither can undo the other's" {
  (first, second) = (open_tab("/"), open_tab("/"))
  mark_collected(first, 22, "Willow Drive")
  mark_collected(second, 11, "Kiln Road")
  expect tally(first) == "70 2 5 2" and tally(second) == "70 2 5 2"
  expect first.is_disabled("Undo") and not second.is_disabled("Undo")
}

test "saved text that makes no sense is ignored" {
  tab = open_tab("/")
  tab.store(:local, "notebook", `{"days":{"0":{"pins":7}}}`)
  tab.store(:session, "day", "99")
  tab.reload()
  expect tally(tab) == "68 3 5 3"
}

// The notebook as another tab would save it, after marking 22 Willow Drive as collected.
fn saved_elsewhere() -> Text? {
  other = open_tab("/", browser: "elsewhere")
  mark_collected(other, 22, "Willow Drive")
  other.stored(:local, "notebook")
}

test "a tab that slept through another's finding doesn't erase it" {
  tab = open_tab("/")
  tab.store(:local, "notebook", saved_elsewhere(), is_heard: false)
  mark_collected(tab, 11, "Kiln Road")
  tab.reload()
  expect tally(tab) == "70 2 5 2"
}

test "nor does its Undo or Redo" {
  tab = open_tab("/")
  mark_collected(tab, 11, "Kiln Road")
  step = each("Undo", "Redo")
  if step == "Redo" { tab.click("Undo") }
  tab.store(:local, "notebook", saved_elsewhere(), is_heard: false)
  tab.click(step)
  tab.reload()
  expect tally(tab) == "69 3 5 2"
}

test "notes that couldn't be saved are kept, and go with the next save" {
  tab = open_tab("/")
  tab.set_storage_full(true)
  mark_collected(tab, 22, "Willow Drive")
  tab.set_storage_full(false)
  mark_collected(tab, 11, "Kiln Road")
  tab.reload()
  expect tally(tab) == "70 2 5 2"
}
