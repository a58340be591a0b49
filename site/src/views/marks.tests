import test_tabs { css }
import ./steps { open_trip }

with test_tabs

test "the trip on the map runs from the depot and back, and is numbered as the list is" {
  tab = open_trip()
  points = (tab.attribute(css(".return-trip .lane"), "d") else "").split('L').list()

  // The depot is at (70, 560). A path keeps 3.5 m to the right, and stops 7 m short.
  expect points.first() == "M73.1 552.8" and points.last() == "66.1 553.2"
  expect tab.texts(css(".return-trip .pin")) == tab.texts(css(".stops .marker"))
  tab.click(css(".return-trip .pin", text: "3"))
  expect tab.texts(css(".subject h2")) == ["11–23 Kiln Road"]
}
