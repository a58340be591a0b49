import test_tabs { css, open_tab }
import ./steps { click_curb, tally }

with test_tabs

test "an unknown curb can be settled, which answers its call and is saved" {
  tab = open_tab("/")
  click_curb(tab, 22, "Willow Drive")
  tab.type("How you know", "  Saw a photo ")
  tab.click("Mark not collected")
  expect tally(tab) == "68 3 6 2"
  tab.reload()
  expect tab.texts(css(".calls .badge"))[2] == "It was missed"
  expect tab.texts(css(".calls .detail"))[2] == "Your finding: “Saw a photo”"
  click_curb(tab, 22, "Willow Drive")
  tab.click("Withdraw finding")
  expect tally(tab) == "68 3 5 3"
}

test "a curb that the truck only drove past can't be marked collected" {
  tab = open_tab("/")
  click_curb(tab, 11, "Kiln Road")
  expect tab.is_visible("Mark collected")
  click_curb(tab, 8, "Orchard Avenue")
  expect not tab.is_visible("Mark collected")
}

test "a half-written note doesn't follow her to another curb" {
  tab = open_tab("/")
  click_curb(tab, 22, "Willow Drive")
  tab.type("How you know", "Rang them")
  click_curb(tab, 11, "Kiln Road")
  expect tab.value("How you know") == ""
}

test "a double click records a finding, and doesn't take it back" {
  tab = open_tab("/")
  click_curb(tab, 22, "Willow Drive")
  tab.double_click("Mark collected")
  expect tally(tab) == "69 3 5 2"
}
