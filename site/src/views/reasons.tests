import test_tabs { css, open_tab }
import ./steps { click_curb }

with test_tabs

test "each kind of evidence is put into words" {
  tab = open_tab("/")
  for (number, street, reason) in [
    (19, "Orchard Avenue", "4 of 5 bins were lifted at 7:59."),
    (11, "Kiln Road", "Only 1 of 7 bins was lifted at 7:06."),
    (11, "Hill Road", "The truck drove past at 7:33, doing 27 km/h, and lifted nothing."),
    (
      8,
      "Orchard Avenue",
      "The truck drove past at 8:33, doing 30 km/h. Its arm logged 3 lifts, but a lift counts only if the truck is seen standing.",
    ),
    (
      11,
      "Foundry Street",
      "The truck only went the other way, so its arm was on the far side of the street.",
    ),
    (1, "Market Street", "The truck never came down this block."),
    (
      22,
      "Willow Drive",
      "There are no readings from 8:04 to 8:08, when the truck could have been here.",
    ),
  ] {
    click_curb(tab, number, street)
    expect tab.texts(css(".reason")) == [reason]
  }
}

test "a curb with no homes has no status" {
  tab = open_tab("/")
  tab.click(css("[data-curb='0']"))
  expect tab.texts(css(".subject")) == ["Depot Drive, east side"]
}
