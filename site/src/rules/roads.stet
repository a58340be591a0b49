// Finds the way from curb to curb, keeping out of the blocks that are closed.
import graph
import ./town { Curb, Town }

// Turning a truck round is so awkward that a driver would sooner go this much further.
const u_turn_meters = 150.0

// Stands for the distance to a curb that can't be reached.
pub const no_way = F64.infinity()

// `between[a][b]` is the cost of getting from the end of curb a to the start of curb b.
pub type Roads {
  pub readonly town: Town,
  pub readonly closed: List<Size>,
  between: List<List<F64>>,
}

pub fn Roads.new(take town: Town, take closed: List<Size> = []) -> Roads {
  claim identical(result.town, town) and result.closed == closed

  between = all_distances(town, closed)
  Roads { town, closed, between }
}

fn turn_cost(curb: Curb, next: Curb) -> F64 {
  if next == curb.opposite() { u_turn_meters } else { 0.0 }
}

// The open curbs that a truck can take when it comes to the end of this one.
fn exits(town: Town, closed: [Size], curb: Curb) -> List<Curb> {
  claim every next in result {
    town.has(next) and town.leads_to(curb, next) and not closed.has(next.block)
  }

  claim has_exits(town, closed, result, curb)

  town.curbs().filter(next => town.leads_to(curb, next) and not closed.has(next.block))
}

// The graph has a node for each curb, and an edge for each turn. Its costs are in centimeters, and
// run from the end of one curb to the end of the next.
fn all_distances(town: Town, closed: [Size]) -> List<List<F64>> {
  curbs = town.curbs()
  turns = curbs.flat_map(curb => exits(town, closed, curb).map(next => (curb, next)))
  costs = turns.map(((curb, next)) => centimeters(turn_cost(curb, next) + town.length(next)))
  edges = turns.map(((curb, next)) => (Int(curb.index()), Int(next.index())))
  network = graph.Network.from_edges(curbs.size, edges) else panic("turns join the town's curbs")
  curbs.map(from => {
    // allow(slow-guard): the list of starts that it checks has one item.
    ends = network.shortest_paths([from.index()], costs)
    var starts = List.filled(curbs.size, no_way)
    for (curb, next) in turns {
      cost = ends.cost(curb.index()) else continue
      starts[next.index()] = min(starts[next.index()], F64(cost) / 100.0 + turn_cost(curb, next))
    }

    starts
  })
}

fn centimeters(meters: F64) -> u32 { u32((meters * 100.0).round().to_int_clamped(1, 1 << 31)) }

// How far it is from the end of one curb to the start of another, with a penalty for each U-turn.
pub fn Roads.distance(self, from: Curb, to: Curb) -> F64 { @between[from.index()][to.index()] }

pub fn Roads.can_reach(self, from: Curb, to: Curb) -> Bool { @distance(from, to) < no_way }

// Every curb that a truck can get to once it has left the depot. It's found without the distances,
// so that a slip in those can't leave a curb out.
pub fn Roads.within_reach(self) -> List<Curb> {
  claim every way: List<Curb> {
    if @town.is_way_out(way, @closed) { result.has(way[way.size - 1]) }
  }

  var reached = exits(@town, @closed, @town.depot), done = 0
  while done < reached.size {
    // Once every curb is done, there's no exit that hasn't been taken.
    invariant every i in 0..done {
      i < reached.size and has_exits(@town, @closed, reached, reached[i])
    }

    reached += exits(@town, @closed, reached[done]).filter(next => not reached.has(next))
    done += 1
  }

  prove every way: List<Curb> {
    if @town.is_way_out(way, @closed) { reached.has(way[way.size - 1]) }
  } by {
    stays_within(@town, @closed, reached, way)
  }

  reached
}

spec fn has_exits(town: Town, closed: [Size], reached: [Curb], curb: Curb) -> Bool {
  every next: Curb {
    if town.has(curb)
        and town.has(next)
        and town.leads_to(curb, next)
        and not closed.has(next.block) {
      reached.has(next)
    }
  }
}

// No way leads out of a set of curbs that has all of their exits.
proof fn stays_within(town: Town, closed: [Size], reached: [Curb], way: [Curb]) {
  require town.is_way_out(way, closed) and has_exits(town, closed, reached, town.depot)
  require every curb in reached { has_exits(town, closed, reached, curb) }
  claim reached.has(way[way.size - 1])

  if way.size > 2 { stays_within(town, closed, reached, way[..way.size - 1]) }
}

// Extends a path by the shortest way to `goal`, and along it. The distances only steer: each step
// is chosen from the exits of the one before, so the path can't jump, even if they're wrong.
pub fn Roads.drive(self, edit path: List<Curb>, goal: Curb) {
  proved require not path.is_empty() and @town.connects(path)
  claim @town.connects(path) and path.last() == goal
  claim path.size > old path.size and path[..old path.size] == old path
  claim every i in old path.size..path.size - 1 { path[i] != goal }
  claim every i in old path.size..path.size { not @closed.has(path[i].block) }

  if not @can_reach(path[path.size - 1], goal) { panic("callers check that there's a way") }
  loop {
    here = path[path.size - 1]
    next = exits(@town, @closed, here).min_by(next => @cost_by_way_of(here, next, goal))
      else panic("a curb with a way to the goal has an exit")
    path.push(next)
    if next == goal { return }
  }
}

fn Roads.cost_by_way_of(self, here: Curb, next: Curb, goal: Curb) -> F64 {
  onward = if next == goal { 0.0 } else { @town.length(next) + @distance(next, goal) }
  turn_cost(here, next) + onward
}
