// What the page does with saved notes that it can't read.
import test_tabs { BrowserTab, css, open_tab }
import ./steps {
  click_curb, enter_call, mark_collected, move_to_foundry_street, open_with, saved_elsewhere, tally,
  warns_of_unread_notes,
}

with test_tabs

// January 4's notes are damaged. December 28's are sound, and have a block of Market Street closed.
const damaged = `{"days":[[0,{"pins":7}],[1,{"pins":[],"rulings":[],"closures":[{"block":9,"reason":"A tree"}],"revisits_unknown":false}]]}`

fn block_medlar_close(tab: BrowserTab) {
  tab.click("Return trip 8")
  tab.click("Medlar Close is still blocked")
}

test "the page still opens if its saved text makes no sense" {
  tab = open_tab("/")
  tab.store(:local, "notebook", `{"days":{"0":{"pins":7}}}`)
  tab.store(:session, "day", "99")
  tab.reload()
  expect tally(tab) == "68 3 5 3"
}

test "notes that can't be read are reported, and stay as they are until she discards them" {
  tab = open_with(damaged)
  block_medlar_close(tab)
  tab.reload()
  expect tab.stored(:local, "notebook") == damaged
  expect warns_of_unread_notes(tab)

  tab.click("Discard what can’t be read")
  tab.click("Cancel")
  expect warns_of_unread_notes(tab) and tab.stored(:local, "notebook") == damaged

  tab.click("Discard what can’t be read")
  tab.click("Discard")
  expect not warns_of_unread_notes(tab)
  block_medlar_close(tab)
  tab.reload()
  expect not warns_of_unread_notes(tab) and tab.count(css(".roadblock")) == 1
}

test "a day whose notes can be read still shows them, before and after the rest are discarded" {
  tab = open_with(damaged)
  tab.type("Day", "Monday, Dec 28, 2026")
  expect tab.count(css(".roadblock")) == 1
  tab.click("Discard what can’t be read")
  tab.click("Discard")
  tab.reload()
  tab.click("Return trip 3")
  expect not warns_of_unread_notes(tab) and tab.texts(css(".closures small")) == ["A tree"]
}

test "whatever a save would lose from the saved text, the page warns and leaves it alone" {
  set_time_limit(120s)
  tab = open_tab("/")
  for saved in [
    "Not JSON",
    "",
    damaged[..100],
    `{"days":{"1":{}}}`,
    `{"days":[[1,{"pins":[{"from":-1,"to":5,"block":9}]}]]}`,
    `{"days":[[1,{"revisits_unknown":true}],[1,{}]]}`,
    `{"days":[[1,{"reminders":["From a newer page"]}]]}`,
    `{"days":[],"weeks":["From a newer page"]}`,
  ] {
    tab.store(:local, "notebook", saved)
    tab.reload()
    block_medlar_close(tab)
    expect tab.stored(:local, "notebook") == saved and warns_of_unread_notes(tab)
  }
}

test "a call isn't logged over notes that can't be read, and her typing stays" {
  tab = open_with(damaged)
  enter_call(tab, "17 Orchard Avenue", words: "Full")
  expect tab.stored(:local, "notebook") == damaged and tab.is_visible("Calls 6")
  expect tab.value("Caller’s address") == "17 Orchard Avenue"
    and tab.value("What they said") == "Full"
}

test "a call isn't promised, closed or deleted over notes that can't be read" {
  tab = open_tab("/")
  enter_call(tab, "17 Orchard Avenue")
  tab.store(:local, "notebook", damaged, is_heard: false)
  control = each("Promise a return to", "Close the call from", "Delete the call from")
  tab.click("{control} 17 Orchard Avenue")
  if tab.is_visible("Close call") { tab.click("Close call") }
  expect tab.stored(:local, "notebook") == damaged and warns_of_unread_notes(tab)
  expect tab.is_visible("Calls 6") and tab.is_visible("Return trip 8")
}

type Edit = finding | pin | closure | switch | undo | redo

test "no control overwrites notes that can't be read, even in a tab that slept as they were saved" {
  set_time_limit(120s)
  tab = open_tab("/")
  mark_collected(tab, 11, "Kiln Road")
  mark_collected(tab, 22, "Willow Drive")
  tab.click("Undo")
  tab.click("Return trip 7")
  edit_made = each(Edit.all)
  if edit_made == :pin {
    click_curb(tab, 11, "Foundry Street")
    tab.click("Check that stretch")
  }

  if edit_made == :finding { click_curb(tab, 22, "Willow Drive") }
  tab.store(:local, "notebook", damaged, is_heard: each(false, true))
  match edit_made {
    :finding => tab.click("Mark not collected")
    :pin => move_to_foundry_street(tab)
    :closure => tab.click("Medlar Close is still blocked")
    :switch => tab.click("Also visit the 3 unknown curbs")
    :undo => tab.press("ctrl+z")
    :redo => tab.press("ctrl+shift+z")
  }

  expect tab.stored(:local, "notebook") == damaged and warns_of_unread_notes(tab)

  // Nor does the page show the change as if it had been made.
  expect tally(tab) == "68 3 5 3" and tab.is_visible("Return trip 8") and tab.is_disabled("Undo")
  expect tab.count(css(".roadblock, .trip-tools :checked")) == 0
}

test "her yes to discarding doesn't cover what another tab saved while she was being asked" {
  tab = open_with(damaged)
  tab.click("Discard what can’t be read")
  saved = each(some(`{"days":[[2,{"pins":7}]]}`), saved_elsewhere())
  tab.store(:local, "notebook", saved, is_heard: false)
  tab.click("Discard")
  expect tab.stored(:local, "notebook") == saved
}

test "saved text that has no readable day can be discarded" {
  tab = open_with("Not JSON")
  tab.click("Discard what can’t be read")
  expect tab.has_text(css("dialog"), "No day’s notes can be read")
  tab.click("Discard")
  tab.reload()
  expect not warns_of_unread_notes(tab)
}

test "the question before discarding says how many days' notes will be kept" {
  tab = open_with(`{"days":[[0,{"pins":7}],[1,{}],[2,{"revisits_unknown":true}]]}`)
  tab.click("Discard what can’t be read")
  expect tab.is_visible(
    "The notes for 2 days can be read, and will be kept. Any other day’s will go. This can’t be undone."
  )
}
