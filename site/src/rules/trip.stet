// Plans a trip from the depot, along some curbs and back. The day's route and the return trip are
// both planned this way.
import ./roads { Roads }
import ./town { Curb, Town }

const improving_rounds = 3

// `stops` are the curbs that the trip serves, in order. `waiting` are those that it can't get to.
// `in_reach` has every curb that it could get to, whether or not it was asked to serve it.
pub type Trip {
  pub readonly path: List<Curb>,
  pub readonly stops: List<Curb>,
  pub readonly waiting: List<Curb>,
  pub readonly in_reach: List<Curb>,
}
  // Once it has left the depot, the truck comes to every stop in the order of the list.
  claim not @path.is_empty() and ticked_off(@stops, @path[1..]) == @stops.size
  // A curb waits just when it's out of reach.
  claim @stops.all(it => @in_reach.has(it)) and @waiting.all(it => not @in_reach.has(it))

// How many stops a driver has done by the end of a path, who only ever looks for the next one.
pub spec fn ticked_off(stops: [Curb], path: [Curb]) -> Int {
  claim 0 <= result <= stops.size

  last = path.last() else return 0
  done = ticked_off(stops, path[..path.size - 1])
  if done < stops.size and stops[done] == last { done + 1 } else { done }
}

// The way that a driver goes by taking each approach, and then its stop.
spec fn followed(approaches: [List<Curb>], stops: [Curb]) -> [Curb] {
  if approaches.is_empty() or approaches.size > stops.size { return [] }
  last = approaches.size - 1
  followed(approaches[..last], stops) + approaches[last] + [stops[last]]
}

pub fn Trip.meters(self, town: Town) -> F64 { @path.sum(curb => town.length(curb)) }

// For each stop, the curbs that the truck only drives along to get there from the stop before.
pub fn Trip.approaches(self) -> List<List<Curb>> {
  claim result.size == @stops.size
  claim @path[1..].starts_with(followed(result, @stops))

  @cut_at_stops().0
}

// The curbs that take the truck from its last stop to the depot.
pub fn Trip.way_home(self) -> List<Curb> {
  claim followed(@approaches(), @stops) + result == @path[1..]

  @cut_at_stops().1
}

// The approach to each stop, and what's left of the path after the last.
fn Trip.cut_at_stops(self) -> (List<List<Curb>>, List<Curb>) {
  claim result.0.size == @stops.size
  claim followed(result.0, @stops) + result.1 == @path[1..]

  var approaches = List<List<Curb>>(), approach = List<Curb>()
  for at, curb in @path[1..] {
    invariant approaches.size == ticked_off(@stops, @path[1..][..at])

    // The approaches so far, and the one that's under way, retrace the path so far.
    invariant followed(approaches, @stops) + approach == @path[1..][..at]

    if @stops.get(approaches.size) == curb {
      approaches.push(replace(edit approach, []))
    } else {
      approach.push(curb)
    }
  }

  (approaches, approach)
}

pub fn plan(roads: Roads, curbs: [Curb]) -> Trip {
  spec town = roads.town

  // No curb is dropped, listed twice or made up.
  claim is_permutation(result.stops + result.waiting, curbs)

  // A curb waits only if there's no way to it at all.
  claim every way: List<Curb> {
    if town.is_way_out(way, roads.closed) { not result.waiting.has(way[way.size - 1]) }
  }

  // What's in reach doesn't depend on which curbs are asked for.
  claim result.in_reach == roads.within_reach()

  // The truck drives along every stop, with that curb on its right.
  claim every stop in result.stops { result.path.has(stop) }
  claim town.connects(result.path)
  claim town.is_round_trip(result.path)
  claim every i in 1..result.path.size { not roads.closed.has(result.path[i].block) }

  depot = roads.town.depot
  reachable = roads.within_reach()
  stops = in_good_order(roads, curbs.filter(curb => reachable.has(curb)))
  waiting = curbs.filter(curb => not reachable.has(curb))
  var path: List<Curb> = [depot]
  for done, stop in stops {
    invariant not path.is_empty() and ticked_off(stops, path[1..]) == done

    spec earlier = path[1..]
    roads.drive(edit path, stop)
    proof none_ticked_off(stops, earlier, path[1..path.size - 1])
  }

  spec outward = path[1..]
  roads.drive(edit path, depot.opposite())
  proof none_ticked_off(stops, outward, path[1..])
  Trip { path, stops, waiting, in_reach: reachable }
}

// Driving on ticks nothing off until the next stop comes.
proof fn none_ticked_off(stops: [Curb], path: [Curb], longer: [Curb]) {
  require path.size <= longer.size and longer[..path.size] == path
  require ticked_off(stops, path) == stops.size
    or every i in path.size..longer.size { longer[i] != stops[ticked_off(stops, path)] }
  claim ticked_off(stops, longer) == ticked_off(stops, path)

  if longer.size > path.size { none_ticked_off(stops, path, longer[..longer.size - 1]) }
}

// Puts each curb where it adds the least driving, and then gives each a few chances to move. The
// order is short, but may not be the shortest.
fn in_good_order(roads: Roads, curbs: [Curb]) -> List<Curb> {
  claim is_permutation(result, curbs)

  var order = List<Curb>()
  for curb in curbs { order.insert(best_place(roads, order, curb), curb) }
  for _ in 0..improving_rounds {
    for i in 0..curbs.size {
      curb = order.remove(i)
      order.insert(best_place(roads, order, curb), curb)
    }
  }

  order
}

fn best_place(roads: Roads, order: [Curb], curb: Curb) -> Size {
  claim result <= order.size

  depot = roads.town.depot
  var best: Size = 0, least = F64.infinity()
  for place in 0..=order.size {
    before = if place == 0 { depot } else { order[place - 1] }
    after = order.get(place) else depot.opposite()
    added =
      roads.distance(before, curb) + roads.distance(curb, after) - roads.distance(before, after)
    if added < least { (best, least) = (place, added) }
  }

  best
}
