import test_tabs { css, open_tab }

with test_tabs

test "each call is answered from the record" {
  tab = open_tab("/")
  expect tab.texts(css(".calls strong")) == [
    "13 Hill Road", "15 Foundry Street", "22 Willow Drive", "9 Medlar Close", "1 Market Street",
    "19 Orchard Avenue",
  ]

  expect tab.texts(css(".calls .badge")) == [
    "It only passed", "Check first", "Can’t tell yet", "It was missed", "It was missed",
    "Lifted",
  ]

  expect tab.texts(css(".calls .detail")) == [
    "The truck drove past at 7:33, doing 27 km/h, and lifted nothing.",
    "The path puts 4 lifts on Tanner’s Lane that may belong here.",
    "There are no readings from 8:04 to 8:08, when the truck could have been here.",
    "The truck never came down this block.",
    "The truck never came down this block.",
    "A lift at 7:59 is tied to this bin.",
  ]

  expect tab.has_text(css(".lead"), "a lift can be tied to a neighbor’s bin.")
}

test "a call opens its curb, and Back returns to the list" {
  tab = open_tab("/")
  tab.click(css(".calls strong", text: "13 Hill Road"))
  expect tab.is_visible("11–19 Hill Road") and tab.is_visible("5 bins on the south side")
  expect not tab.is_visible("15 Foundry Street")
  tab.click("Back")
  expect tab.is_visible("15 Foundry Street") and tab.count(css(".halo")) == 0
}

test "opening another day puts the selection away" {
  tab = open_tab("/")
  tab.click(css(".call-marks .pin", text: "3"))
  expect tab.is_visible("20–28 Willow Drive")
  tab.type("Day", "Monday, Dec 28, 2026")
  expect not tab.is_visible("20–28 Willow Drive")
}

test "the driver's report names the street that was blocked" {
  expect open_tab("/").is_visible(
    "The driver: “I did the whole round. I couldn’t get into Medlar Close, though. A moving van was parked across it.”"
  )
}
