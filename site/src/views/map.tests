// Where a click on the map lands. These click at a place, as a person does, and not on an element.
import test_tabs { BrowserTab, css, open_tab }
import ../rules/geometry { Point }

with test_tabs

// Gives the title and any status of the panel that opens.
fn click_at(tab: BrowserTab, at: Point) -> List<Text> {
  tab.point_at(css("svg:has(.ground)"), at.x, at.y)
  tab.pointer_down()
  tab.pointer_up()
  tab.texts(css(".subject > *"))
}

test "the houses between Foundry Street and Tanner's Lane open their curb, and the lane the lane" {
  set_time_limit(120s)
  tab = open_tab("/")
  if each(false, true) {
    tab.click("Zoom in")
    tab.click(css(".calls strong", text: "15 Foundry Street"))
  }

  // Foundry Street is at y = 443 here, and the lane at y = 485.
  for x in [228.0, 246.5, 265.0, 283.5, 302.0] {
    expect click_at(tab, Point(x, 484.0)) == ["Tanner’s Lane, north side"]
    expect click_at(tab, Point(x, 465.0)) == ["11–19 Foundry Street", "Missed"]
    expect tab.is_visible("5 bins on the south side")
  }
}
