import test_tabs { css, open_tab }
import ./steps {
  click_curb, move_to_foundry_street, open_list, open_with, tally, warns_of_unread_notes,
}

with test_tabs

test "an unknown curb can be settled, which answers its call and is saved" {
  tab = open_tab("/")
  click_curb(tab, 22, "Willow Drive")
  tab.type("How you know", "  Saw a photo ")
  tab.click("Mark not collected")
  expect tally(tab) == "68 3 6 2"
  tab.reload()
  expect tab.texts(css(".calls .badge"))[2] == "It was missed"
  expect tab.texts(css(".calls .detail"))[2] == "Your finding: “Saw a photo”"
  click_curb(tab, 22, "Willow Drive")
  tab.click("Withdraw finding")
  expect tally(tab) == "68 3 5 3"
}

test "a curb that the truck only drove past can't be marked collected" {
  tab = open_tab("/")
  click_curb(tab, 11, "Kiln Road")
  expect tab.is_visible("Mark collected")
  click_curb(tab, 8, "Orchard Avenue")
  expect not tab.is_visible("Mark collected")
}

test "a half-written note doesn't follow her to another curb" {
  tab = open_tab("/")
  click_curb(tab, 22, "Willow Drive")
  tab.type("How you know", "Rang them")
  click_curb(tab, 11, "Kiln Road")
  expect tab.value("How you know") == ""
}

test "a double click records a finding, and doesn't take it back" {
  tab = open_tab("/")
  click_curb(tab, 22, "Willow Drive")
  tab.double_click("Mark collected")
  expect tally(tab) == "69 3 5 2"
}

test "a saved finding is set aside while the path shows no lift, and followed once it does" {
  tab = open_with(
    `{"days":[[0,{"rulings":[{"curb":{"block":11,"is_forward":true},"finding":"collected","note":"Saw a photo"}]}]]}`
  )
  set_aside = "That’s set aside, since the path now shows that nothing was lifted here."
  expect not warns_of_unread_notes(tab) and tally(tab) == "68 3 5 3"
  expect tab.texts(css("#call-2 .badge")) == ["Check first"]
  click_curb(tab, 11, "Foundry Street")
  expect tab.texts(css(".subject > *")) == ["11–19 Foundry Street", "Missed"]
  expect tab.is_visible("You marked this curb as collected. “Saw a photo”")
  expect tab.is_visible(set_aside)

  tab.click("Check that stretch")
  move_to_foundry_street(tab)
  open_list(tab, "Calls")
  expect tab.texts(css("#call-2 :is(.badge, .detail)"))
    == ["The truck came", "Your finding: “Saw a photo”"]
  tab.click(css("#call-2 strong"))
  expect tab.is_visible("Withdraw finding") and not tab.is_visible(set_aside)
}
