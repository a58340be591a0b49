import ../sample/wrenfield

fn found(typed: Str) -> Text? {
  town = wrenfield.town()
  find_address(town, typed).map(it => town.name(it))
}

test "capitals and extra spaces don't matter" {
  typed = each("  17 orchard   AVENUE", "17\tOrchard Avenue\n", "17\u{a0}Orchard \u{a0}Avenue")
  expect found(typed) == "17 Orchard Avenue"
}

test "nothing but a whole address of the town's is found" {
  typed = each(
    "99 Orchard Avenue",
    "1 Tanner's Lane",
    "1 Tanner’s Lane",
    "Orchard Avenue",
    "17",
    "17 Orchard",
    "1 7 Orchard Avenue",
    "17 Orchard Avenue North",
    "",
    "  ",
  )

  expect found(typed) is none
}

test "every home in Wrenfield is found by its own address" {
  town = wrenfield.town()
  expect town.all_addresses().size == town.curbs().sum(curb => town.bins(curb))
  expect town.all_addresses().filter(it => find_address(town, town.name(it)) != it) == []
}

test "the suggestions are the addresses that have the text in them" {
  town = wrenfield.town()
  expect suggestions(town, " 7  ORCH").map(it => town.name(it))
    == ["7 Orchard Avenue", "17 Orchard Avenue", "27 Orchard Avenue"]
  expect suggestions(town, each(" ", "tanner")) == []
}
