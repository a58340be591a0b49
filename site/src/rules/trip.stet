// Plans a trip from the depot, along some curbs and back. The day's route and the return trip are
// both planned this way.
import ./roads { Roads }
import ./town { Curb, Town }

const improving_rounds = 3

// `stops` are the curbs that the trip serves, in order. `waiting` are those that it can't get to.
pub data Trip { path: List<Curb>, stops: List<Curb>, waiting: List<Curb> }

pub fn Trip.meters(self, town: Town) -> F64 { @path.sum(curb => town.length(curb)) }

// For each stop, the curbs that the truck only drives along to get there from the stop before.
pub fn Trip.approaches(self) -> List<List<Curb>> {
  var approaches = List<List<Curb>>(), approach = List<Curb>()
  for curb in @path[1..] {
    if @stops.get(approaches.size) == curb {
      approaches.push(replace(edit approach, []))
    } else {
      approach.push(curb)
    }
  }

  approaches
}

pub fn plan(roads: Roads, curbs: [Curb]) -> Trip {
  spec town = roads.town

  // No curb is dropped, listed twice or made up.
  claim is_permutation(result.stops + result.waiting, curbs)
  claim every curb in result.waiting { not roads.can_reach(town.depot, curb) }

  // The truck drives along every stop, with that curb on its right.
  claim every stop in result.stops { result.path.has(stop) }
  claim town.connects(result.path)
  claim result.path.first() == town.depot and result.path.last() == town.depot.opposite()
  claim every i in 1..result.path.size { not roads.closed.has(result.path[i].block) }

  depot = roads.town.depot
  stops = in_good_order(roads, curbs.filter(curb => roads.can_reach(depot, curb)))
  waiting = curbs.filter(curb => not roads.can_reach(depot, curb))
  var path: List<Curb> = [depot]
  for stop in stops { roads.drive(edit path, stop) }
  roads.drive(edit path, depot.opposite())
  Trip { path, stops, waiting }
}

// Puts each curb where it adds the least driving, and then gives each a few chances to move. The
// order is short, but may not be the shortest.
fn in_good_order(roads: Roads, curbs: [Curb]) -> List<Curb> {
  claim is_permutation(result, curbs)

  var order = List<Curb>()
  for curb in curbs { order.insert(best_place(roads, order, curb), curb) }
  for _ in 0..improving_rounds {
    for i in 0..curbs.size {
      curb = order.remove(i)
      order.insert(best_place(roads, order, curb), curb)
    }
  }

  order
}

fn best_place(roads: Roads, order: [Curb], curb: Curb) -> Size {
  claim result <= order.size

  depot = roads.town.depot
  var best: Size = 0, least = F64.infinity()
  for place in 0..=order.size {
    before = if place == 0 { depot } else { order[place - 1] }
    after = order.get(place) else depot.opposite()
    added =
      roads.distance(before, curb) + roads.distance(curb, after) - roads.distance(before, after)
    if added < least { (best, least) = (place, added) }
  }

  best
}
