import test_tabs { css }
import ./steps { block, click_curb, open_trip, shown_figures }

with test_tabs

test "a blocked street leaves the trip, but its curbs stay on the list" {
  tab = open_trip()
  tab.click("Medlar Close is still blocked")

  // The blocks of this trip, measured from the junctions' positions, come to 3,530 m.
  expect shown_figures(tab) == ["6", "31", "3.5 km"]
  expect tab.texts(css(".stops .detail"))[3]
    == "Via Quay Road, Mill Bridge, Mill Road, Orchard Avenue. Head north, with 4 bins on the right."
  expect tab.texts(css(".waiting strong")) == ["1–11 Medlar Close", "2–12 Medlar Close"]
  expect tab.is_visible("Return trip 8") and tab.count(css(".roadblock")) == 1
  tab.click("Reopen 1–12 Medlar Close")
  expect tab.count(css(".waiting li")) == 0 and tab.count(css(".roadblock")) == 0
}

test "a curb behind a blocked street has to wait too" {
  tab = open_trip()
  block(tab, 1, "Damson Way")
  expect tab.texts(css(".waiting .detail"))
    == ["Every way to it is blocked.", "Every way to it is blocked."]
}

test "with both ways out of the depot blocked, everything waits" {
  tab = open_trip()
  block(tab, 1, "Foundry Street")
  block(tab, 17, "Westgate")
  expect tab.is_visible("The truck can’t get to any of these curbs yet.")
  expect tab.count(css(".waiting li")) == 8 and tab.count(css(".return-trip")) == 0
  expect tab.count(css(".way-home")) == 0
}

test "the depot's own drive can't be blocked" {
  tab = open_trip()
  click_curb(tab, 1, "Damson Way")
  expect tab.is_visible("Mark blocked")
  tab.click(css("[data-curb='0']"))
  expect not tab.is_visible("Mark blocked")
}

test "with one bridge closed the trip takes the other, and with both it stays in the old town" {
  tab = open_trip()
  expect tab.has_text(css(".stops"), "Mill Bridge")
  tab.type("Block to close", "mill br")
  tab.click("Mill Bridge (no homes)")
  expect not tab.has_text(css(".stops"), "Mill Bridge") and tab.count(css(".stops li")) == 8
  tab.type("Block to close", "high br")
  tab.click("High Bridge (no homes)")
  expect tab.texts(css(".waiting strong"))
    == ["1–11 Medlar Close", "2–12 Medlar Close", "2–8 Orchard Avenue"]
}

test "spaces at either end of a street's name don't hide its blocks" {
  tab = open_trip()
  offered = css(".block-chooser [role=option]")
  for typed in ["Hill Road ", "  Hill Road", "Hill Road\u{a0}"] {
    tab.type("Block to close", typed)
    expect tab.texts(offered) == ["1–10 Hill Road", "11–20 Hill Road", "21–30 Hill Road"]
  }

  tab.type("Block to close", " Westgate ")
  expect tab.texts(offered) == ["1–8 Westgate", "9–16 Westgate", "17–24 Westgate"]
  expect not tab.is_visible("No open block has that name.")
  tab.type("Block to close", "Hill Roads ")
  expect tab.texts(offered) == [] and tab.is_visible("No open block has that name.")
}

test "the reason for a closure is kept, and starts as the driver's" {
  tab = open_trip()
  click_curb(tab, 1, "Medlar Close")
  expect tab.value("What’s in the way") == "A moving van was parked across it"
  tab.type("What’s in the way", "Flooded")
  tab.press("enter")
  tab.click("Back")
  expect tab.texts(css(".closures small")) == ["Flooded"]
}
