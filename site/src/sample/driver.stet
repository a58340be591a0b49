// Makes up a shift, by driving a truck round its route a second at a time while things go wrong.
import random { Rng }
import ../rules/geometry { Point }
import ../rules/roads { Roads }
import ../rules/shift { Reading, Shift, Time }
import ../rules/town { Curb, Town }

// Speeds are in meters a second.
const cruising_speed = 8.0
const working_speed = 5.0
const lift_seconds = 10
const u_turn_seconds = 20
const reading_seconds = 5
const outage_seconds = 190

pub type Mishap =
  | blocked    // The truck can't get into the block.
  | skipped    // The driver leaves the block out.
  | rushed     // The truck goes by without stopping.
  | rattled    // The same, but potholes set off the arm's sensor.
  | abandoned  // Only the first bin is lifted.
  | outage     // The tracker loses its signal for a few minutes.
  | echo       // Tall walls push the readings to the south.

pub data Incident { mishap: Mishap, curb: Curb }

// The truth that the page tries to recover is the path, and the curbs that were properly collected.
pub data Outing { shift: Shift, path: List<Curb>, emptied: List<Curb> }

// Where the truck really is in one second.
data Second { at: Point, speed: F64, is_echoing: Bool }

type Truck {
  rng: Rng,
  seconds: List<Second> = [],
  lifts: List<Int> = [],
  outages: List<Int> = [],
  emptied: List<Curb> = [],
  is_echoing: Bool = false,
}

pub fn drive(town: Town, stops: [Curb], incidents: [Incident], start: Time, seed: Int) -> Outing {
  closed = incidents.filter(it => it.mishap is :blocked | :skipped).map(it => it.curb.block)
  roads = Roads(town, closed: closed)
  var truck = Truck { rng: random.new(seed) }, path: List<Curb> = [town.depot]
  truck.cruise(town, town.depot)
  for stop in stops.filter(curb => roads.can_reach(town.depot, curb)) {
    truck.approach(roads, edit path, stop)
    truck.serve(town, stop, incidents.first_where(it => it.curb == stop)?.mishap)
  }

  truck.approach(roads, edit path, town.depot.opposite())
  truck.cruise(town, town.depot.opposite())
  Outing { shift: truck.record(start), path, emptied: truck.emptied }
}

// Drives to the start of the goal.
fn Truck.approach(edit self, roads: Roads, edit path: List<Curb>, goal: Curb) {
  proved require not path.is_empty() and roads.town.connects(path)
  claim not path.is_empty() and roads.town.connects(path)

  first = path.size
  roads.drive(edit path, goal)
  for i in first..path.size {
    if path[i] == path[i - 1].opposite() {
      @stand(roads.town.pose(path[i], 0.0).at, u_turn_seconds)
    }

    if i < path.size - 1 { @cruise(roads.town, path[i]) }
  }
}

fn Truck.cruise(edit self, town: Town, curb: Curb) {
  @roll(town, curb, 0.0, town.length(curb), cruising_speed)
}

fn Truck.serve(edit self, town: Town, curb: Curb, mishap: Mishap?) {
  began = @seconds.size
  homes = town.side(curb).homes.map(home => home.along)
  if mishap == :outage { @outages.push(began) }
  @is_echoing = mishap == :echo
  if mishap is some(:rushed | :rattled) {
    @cruise(town, curb)
    if mishap == :rattled { @lifts.extend([began + 6, began + 7, began + 9]) }
  } else if mishap == :abandoned {
    @lift_bins(town, curb, homes[..1])
  } else {
    // Now and then, somebody forgets to put their bin out.
    forgotten = if @rng.chance(0.3) { @rng.choice(homes) } else { none }
    @lift_bins(town, curb, homes.filter(along => along != forgotten))
    @emptied.push(curb)
  }

  @is_echoing = false
}

fn Truck.lift_bins(edit self, town: Town, curb: Curb, bins: [F64]) {
  var along = 0.0
  for bin in bins {
    @roll(town, curb, along, bin, working_speed)
    @lifts.push(@seconds.size + lift_seconds / 2)
    @stand(town.pose(curb, bin).beside(2.0), lift_seconds)
    along = bin
  }

  @roll(town, curb, along, town.length(curb), working_speed)
}

fn Truck.roll(edit self, town: Town, curb: Curb, from: F64, to: F64, usual_speed: F64) {
  var along = from
  while along < to {
    speed = usual_speed * (0.9 + 0.2 * @rng.float())
    @seconds.push(Second { at: town.pose(curb, along).beside(2.0), speed, is_echoing: @is_echoing })
    along += speed
  }
}

fn Truck.stand(edit self, at: Point, seconds: Size) {
  @seconds.grow_by(seconds, Second { at, speed: 0.0, is_echoing: @is_echoing })
}

// What the tracker makes of it. Its error wanders slowly, and once in a while it's wildly wrong.
fn Truck.record(edit self, start: Time) -> Shift {
  var readings = List<Reading>(), error = Point(0, 0)
  for time in reading_seconds..@seconds.size by reading_seconds {
    second = @seconds[time]
    error = error.times(0.6).plus(@scatter(3.2))
    var at = second.at.plus(error)
    if second.is_echoing { at.y += 26.0 }
    if @rng.chance(0.004) { at = at.plus(Point(@either_way(75.0), @either_way(75.0))) }
    if @outages.any(began => began <= time < began + outage_seconds) { continue }
    speed = (second.speed * 3.6).round().to_int_clamped()
    readings.push(Reading { time: start + time, at, speed })
  }

  Shift {
    start,
    end: start + @seconds.size,
    readings,
    lifts: @lifts.map(time => Time(start + time)),
  }
}

fn Truck.scatter(edit self, meters: F64) -> Point {
  Point(@rng.normal(), @rng.normal()).times(meters)
}

fn Truck.either_way(edit self, meters: F64) -> F64 {
  if @rng.chance(0.5) { meters } else { -meters }
}
