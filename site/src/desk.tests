import test_tabs { css, open_tab }
import ./views/steps {
  enter_call, figures, mark_collected, open_with, saved_elsewhere, tally, warns_of_unread_notes,
}

with test_tabs

test "a change can be undone and redone" {
  tab = open_tab("/")
  expect tab.is_disabled("Undo")
  mark_collected(tab, 22, "Willow Drive")
  tab.click("Undo")
  expect tally(tab) == "68 3 5 3"
  tab.click("Redo")
  expect tally(tab) == "69 3 5 2"
}

test "each day has its own notes, and Undo doesn't cross between them" {
  tab = open_tab("/")
  mark_collected(tab, 22, "Willow Drive")
  tab.type("Day", "Monday, Dec 28, 2026")
  expect tally(tab) == "73 3 0 3" and tab.is_disabled("Undo")
  tab.type("Day", "Monday, Jan 4, 2027")
  expect tally(tab) == "69 3 5 2"
}

test "two tabs add to the same notes, and neither can undo the other's" {
  (first, second) = (open_tab("/"), open_tab("/"))
  mark_collected(first, 22, "Willow Drive")
  mark_collected(second, 11, "Kiln Road")
  expect tally(first) == "70 2 5 2" and tally(second) == "70 2 5 2"
  expect first.is_disabled("Undo") and not second.is_disabled("Undo")
}

test "a tab that slept through another's finding doesn't erase it" {
  tab = open_tab("/")
  tab.store(:local, "notebook", saved_elsewhere(), is_heard: false)
  mark_collected(tab, 11, "Kiln Road")
  tab.reload()
  expect tally(tab) == "70 2 5 2"
}

test "Undo and Redo don't erase a finding that their tab slept through" {
  tab = open_tab("/")
  mark_collected(tab, 11, "Kiln Road")
  step = each("Undo", "Redo")
  if step == "Redo" { tab.click("Undo") }
  tab.store(:local, "notebook", saved_elsewhere(), is_heard: false)
  tab.click(step)
  tab.reload()
  expect tally(tab) == "69 3 5 2"
}

test "notes that couldn't be saved are kept, and go with the next save" {
  tab = open_tab("/")
  tab.set_storage_full(true)
  mark_collected(tab, 22, "Willow Drive")
  tab.set_storage_full(false)
  mark_collected(tab, 11, "Kiln Road")
  tab.reload()
  expect tally(tab) == "70 2 5 2"
}

test "notes from before there were calls open with no warning, and are kept when one is logged" {
  tab = open_with(
    `{"days":[[0,{"pins":[],"rulings":[],"closures":[{"block":51,"reason":"A van"}],"revisits_unknown":false}]]}`
  )
  expect not warns_of_unread_notes(tab) and tab.is_visible("Calls 6")
  if each(false, true) {
    enter_call(tab, "17 Orchard Avenue")
    tab.reload()
    expect not warns_of_unread_notes(tab)
      and tab.texts(css(".calls strong"))[6..] == ["17 Orchard Avenue"]
  }

  expect figures(tab) == "6 31" and tab.is_visible("Return trip 8")
  expect tab.texts(css(".closures .recorded")) == ["1–12 Medlar Close A van"]
}
