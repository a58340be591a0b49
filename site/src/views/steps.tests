// Steps that the page tests share. They all use the latest Monday, whose incidents are listed in
// sample/days.stet.
import csv
import test_tabs { BrowserTab, css }
import ../sample/wrenfield

// Selects the curb outside an address, by clicking the map.
pub fn click_curb(tab: BrowserTab, number: Int, street: Str) {
  tab.click(css("[data-curb='{wrenfield.curb_at(wrenfield.town(), number, street).index()}']"))
}

// The counts of collected, passed, missed and unknown curbs.
pub fn tally(tab: BrowserTab) -> Text { tab.texts(css(".tally strong")).join(" ") }

// Downloads the curbs, and gives the file's rows, with the headings first.
pub fn downloaded_rows(tab: BrowserTab) -> List<List<Text>> {
  tab.click("Curbs 79")
  earlier = tab.downloads().size
  tab.click("Download every curb")
  file = tab.downloads().get(earlier) else panic("a file was downloaded")
  csv.rows(file.text(), ',')
}
