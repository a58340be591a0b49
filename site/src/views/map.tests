// Where a click on the map lands. These click at a place, as a person does, and not on an element.
import test_tabs { BrowserTab, css, open_tab, wait }
import ../rules/geometry { Point }
import ../rules/town { Curb, Town }
import ../sample/wrenfield
import ./steps { block, open_list }

with test_tabs

// Gives the title and any status of the panel that opens.
fn click_at(tab: BrowserTab, at: Point) -> List<Text> {
  tab.point_at(css("svg:has(.ground)"), at.x, at.y)
  tab.pointer_down()
  tab.pointer_up()
  wait(1s)  // Otherwise the next would make it a double click, which zooms.
  tab.texts(css(".subject > *"))
}

test "the houses between Foundry Street and Tanner's Lane open their curb, and the lane the lane" {
  set_time_limit(120s)
  tab = open_tab("/")
  if each(false, true) {
    tab.click("Zoom in")
    tab.click(css(".calls strong", text: "15 Foundry Street"))
  }

  // Foundry Street is at y = 443 here, and the lane at y = 485.
  for x in [228.0, 246.5, 265.0, 283.5, 302.0] {
    expect click_at(tab, Point(x, 484.0)) == ["Tanner’s Lane, north side"]
    expect click_at(tab, Point(x, 465.0)) == ["11–19 Foundry Street", "Missed"]
    expect tab.is_visible("5 bins on the south side")
  }

  // A near miss, between two houses, still goes to their curb.
  expect click_at(tab, Point(265.0, 487.0)) == ["Tanner’s Lane, south side"]
  expect click_at(tab, Point(237.0, 465.0)) == ["11–19 Foundry Street", "Missed"]
}

// A house as it's drawn, with its four corners in order.
data House { curb: Curb, corners: List<Point> }

fn drawn_houses(town: Town) -> List<House> {
  town.curbs().flat_map(curb => {
    words = shapes.houses(town, curb).replace("M", " ").replace("L", " ").replace("Z", " ")
    numbers = words.words().list().map(word => word.to_float() else panic("it's a coordinate"))
    numbers.chunks(8)
      .map(it => House { curb, corners: it.chunks(2).map(xy => Point(xy[0], xy[1])) })
  })
}

fn House.covers(self, point: Point) -> Bool {
  [@corners[1], @corners[3]].all(next => {
    edge = next.minus(@corners[0])
    0.0 <= point.minus(@corners[0]).dot(edge) <= edge.dot(edge)
  })
}

// A click is likeliest to go astray at the corner that's nearest to another block. Where streets
// meet sharply, two houses share a corner, and that's left out.
fn House.riskiest_spot(self, town: Town, all: [House]) -> Point {
  middle = @corners[0].toward(@corners[2], 0.5)
  others = town.curbs().filter(it => it.block != @curb.block)
  @corners
      .map(corner => middle.toward(corner, 0.8))
      .filter(spot => all.count(it => it.covers(spot)) == 1)
      .min_by(
        spot => others.map(it => town.side(it).line.project(spot).distance).min()
          else panic("there are other blocks")
      )
    else panic("a house has a corner of its own")
}

test "every house in town opens its own curb, even at its corner" {
  set_time_limit(180s)
  town = wrenfield.town()
  houses = drawn_houses(town)
  expect houses.size == town.all_addresses().size

  // With the truck shut in, the return trip has no numbered discs to hide a house.
  tab = open_tab("/")
  block(tab, 1, "Foundry Street")
  block(tab, 17, "Westgate")
  open_list(tab, "Return trip")

  // Each run takes every fourth house, since a click in Chromium is slow.
  for i in each(0..4)..houses.size by 4 {
    spot = houses[i].riskiest_spot(town, houses)
    expect (spot, click_at(tab, spot).first()) == (spot, some(wording.curb(town, houses[i].curb)))
  }
}
