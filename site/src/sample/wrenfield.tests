test "the route serves every home in town, and mostly drives where there's work" {
  roads = Roads(town())
  planned = route(roads)
  expect planned.waiting.is_empty()
  expect planned.stops.sum(curb => roads.town.bins(curb))
    == roads.town.curbs().sum(curb => roads.town.bins(curb))
  expect planned.meters(roads.town) < 1.4 * planned.stops.sum(curb => roads.town.length(curb))
}

test "every street can be reached from the depot" {
  roads = Roads(town())
  expect roads.town.curbs().all(curb => roads.can_reach(roads.town.depot, curb))
}
