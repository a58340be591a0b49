import test_tabs { css, open_tab }
import ./steps { block, encloses, open_trip }

with test_tabs

test "each street's name is on a plate over the trip's line, on the map and the sheet" {
  tab = open_tab("/")
  names = tab.texts(css(".street-names text"))
  expect names.has("Orchard Avenue") and tab.count(css(".street-names rect")) == 0
  tab.click("Return trip 8")
  tab.set_printing(each(false, true))

  // What comes later in a drawing is on top.
  expect tab.texts(css(".return-trip ~ .street-names rect + text")) == names
  plates = tab.bounding_boxes(css(".street-names rect"))
  for i, name in tab.bounding_boxes(css(".street-names text")) {
    expect (names[i], encloses(plates[i], name)) == (names[i], true)
  }
}

test "a roadblock doesn't cover its street's name" {
  tab = open_trip()
  block(tab, 17, "Orchard Avenue")
  sign = tab.bounding_box(css(".roadblock"))
  plate = tab.bounding_boxes(css(".street-names g", showing: "Orchard Avenue"))[1]
  expect plate.y >= sign.y + sign.height - 1.0
}
