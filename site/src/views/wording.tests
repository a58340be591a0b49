import ../rules/hamlet { down, hamlet, up }
import ../rules/roads { Roads }
import ../rules/trip { plan }
import ./retelling { streets_and_turns, understood }

fn told(trip: Trip) -> List<Text> {
  directions(hamlet(), trip, trip.stops.map(it => hamlet().bins(it))) + [way_home(hamlet(), trip)]
}

test "a turn round on the way home is given with its place" {
  expect told(plan(Roads(hamlet()), [down(5)])) == [
    "Via South Street. Head east, with 4 bins on the right.",
    "Turn round at the end of Far Close. Via Far Close, South Street, Depot Drive.",
  ]
}

test "so is one just before a stop, at a junction" {
  expect told(plan(Roads(hamlet(), closed: [2]), [up(1)])) == [
    "Via South Street. Turn round at the junction with East Street and Far Close. Head west, with 4 bins on the right.",
    "Via Depot Drive.",
  ]
}

test "a turn round splits the streets into those before it and those after" {
  expect way(hamlet(), down(0), [up(3), down(2), up(2), down(3)]) == [
    "Via West Street, North Street.",
    "Turn round at the junction with East Street.",
    "Via North Street, West Street.",
  ]
}

type HamletBlock = Size where 1 <= it <= 5

test "whatever is owed or blocked, the words give the whole trip" (
  owed: List<(HamletBlock, Bool)>,
  closed: List<HamletBlock>,
) {
  roads = Roads(hamlet(), closed: closed.map(block => Size(block)))
  trip = plan(roads, owed.map(((block, is_forward)) => Curb { block, is_forward }))
  expect understood(hamlet(), trip.stops, told(trip)) == streets_and_turns(hamlet(), trip.path)
}
