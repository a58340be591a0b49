import test_tabs { BrowserTab, css, open_tab }
import ../sample/wrenfield

with test_tabs

fn search(words: Str) -> BrowserTab {
  tab = open_tab("/")
  tab.click("Curbs 79")
  tab.type(css(".table-tools input"), words)
  tab
}

test "a search finds a street's curbs, with their lifts and statuses" {
  tab = search("kiln")
  expect tab.texts(css(".curb-table .link"))
    == ["1–9 Kiln Road", "11–23 Kiln Road", "12–24 Kiln Road", "2–10 Kiln Road"]
  expect tab.texts(css(".curb-table .badge")) == ["Collected", "Passed", "Collected", "Collected"]
  expect tab.is_visible("1/7")
}

test "a row opens its own curb, and the search is still there afterward" {
  tab = search("kiln")
  tab.click("11–23 Kiln Road")
  expect tab.texts(css(".subject h2")) == ["11–23 Kiln Road"]
  tab.click("Back")
  expect tab.count(css(".curb-table .link")) == 4
}

test "a filtered and sorted row opens its own curb, and the filter and the order stay" {
  tab = open_tab("/")
  tab.click("Curbs 79")
  tab.click("Filter by Status")
  tab.click(css(".table-tools label", showing: "Missed"))
  tab.press("escape")
  expect tab.texts(css(".curb-table td:first-child")) == ["13", "61", "62", "75", "78"]
  tab.click(css(".curb-table th button", showing: "Curb"))
  by_name: List<Text> = [
    "1–9 Market Street",
    "1–11 Medlar Close",
    "2–10 Market Street",
    "2–12 Medlar Close",
    "11–19 Foundry Street",
  ]

  expect tab.texts(css(".curb-table .link")) == by_name
  tab.click("2–12 Medlar Close")
  expect tab.texts(css(".subject h2")) == ["2–12 Medlar Close"]
  tab.click("Back")
  expect tab.texts(css(".curb-table .link")) == by_name
}

test "the download has every curb once, whatever the search" {
  tab = search("kiln")
  tab.click("Download every curb")
  [file] = tab.downloads() else panic("one file was downloaded")
  lines = csv.rows(file.text(), ',')
  expect file.name == "curbs-2027-01-04.csv"
  expect lines.size == 80 and Set.of(lines.map(line => copy line[0])).size == 80
  expect lines.has([
    "11–23 Kiln Road",
    "Passed",
    "1",
    "7",
    "Only 1 of 7 bins was lifted at 7:06.",
    "",
    "",
  ])
  expect lines[0][1..] == ["Status", "Lifts", "Bins", "Reason", "Warning", "Promised"]
}

test "the keyboard can open a bridge, to see the truck on it and say why it's blocked" {
  tab = open_tab("/")
  tab.click("Curbs 79")
  tab.press_in("High Bridge", "enter")
  expect tab.count(css(".visits li")) > 0
  tab.type("What’s in the way", "Flooded")
  tab.press("enter")
  expect tab.is_visible("It’s blocked, so the return trip keeps out. “Flooded”")
}

test "every block in town has a button in the list of curbs" {
  tab = open_tab("/")
  tab.click("Curbs 79")
  town = wrenfield.town()
  buttons = tab.texts(css(".panel-body button"))
  unlisted = town.curbs().filter(curb => {
    names: List<Text> = if town.bins(curb) + town.bins(curb.opposite()) == 0 {
      ["{town.street(curb)}"]
    } else {
      [wording.curb(town, curb), wording.curb(town, curb.opposite())]
    }

    not names.any(name => buttons.has(name))
  })

  expect unlisted.map(curb => wording.curb(town, curb)) == []
}
