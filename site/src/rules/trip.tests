import ./hamlet { down, hamlet, up }

test "a trip goes out, along its stops and home" {
  trip = plan(Roads(hamlet()), [up(5), down(5)])
  expect trip.stops == [down(5), up(5)]
  expect trip.path == [down(0), down(1), down(5), up(5), up(1), up(0)]
  expect trip.meters(hamlet()) == 680.0
  expect trip.approaches() == [[down(1)], []]
  expect trip.way_home() == [up(1), up(0)]
}

test "curbs that follow each other are served in one lap" {
  trip = plan(Roads(hamlet()), [up(1), down(2), up(3), down(4)])
  expect trip.path == [down(0), up(3), down(2), down(4), up(1), up(0)]
}

type HamletBlock = Size where 1 <= it <= 5

// The junctions that can be reached from the depot, found without any distances.
fn flooded(town: Town, closed: [Size]) -> Set<Size> {
  var reached = Set.of([town.side(town.depot).to])
  for _ in town.blocks {
    for curb in town.curbs() {
      side = town.side(curb)
      if reached.has(side.from) and not closed.has(curb.block) { reached.add(side.to) }
    }
  }

  reached
}

test "a curb waits just when it's closed or cut off" (
  wanted: List<(HamletBlock, Bool)>,
  closing: List<HamletBlock>,
) {
  town = hamlet()
  closed: List<Size> = closing.map(block => Size(block))
  curbs = wanted.map(((block, is_forward)) => Curb { block, is_forward })
  reached = flooded(town, closed)
  expect plan(Roads(town, closed: closed), curbs).waiting
    == curbs.filter(curb => closed.has(curb.block) or not reached.has(town.side(curb).from))
}

test "a stop that's driven along before its turn is part of an earlier stop's approach" {
  path: List<Curb> = [down(0), down(1), down(5), up(5), up(1), down(1), up(1), up(0)]
  trip = Trip { path, stops: [down(5), down(1)], waiting: [], in_reach: hamlet().curbs() }
  expect trip.approaches() == [[down(1)], [up(5), up(1)]]
  expect trip.way_home() == [up(1), up(0)]
}
