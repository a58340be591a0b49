import ./hamlet { Leg, clockwise, down, shift_of }

// Each reading is a time and a distance east, at 5 m a second.
fn tidied(readings: [(Time, F64)]) -> List<(Time, F64)> {
  logged = readings.map(((time, x)) => Reading { time, at: Point(x, 0), speed: 18 })
  Shift { start: 0, end: 100, readings: logged, lifts: [] }.tidy_readings()
    .map(it => (it.time, it.at.x))
}

test "a reading that leaps away and back is put between its neighbors" {
  expect tidied([(5, 0), (10, 25), (15, 200), (20, 75)]) == [(5, 0), (10, 25), (15, 50), (20, 75)]
}

test "two strays in a row are put between their neighbors" {
  expect tidied([(5, 0), (10, 200), (15, 210), (20, 75)]) == [(5, 0), (10, 25), (15, 50), (20, 75)]
}

test "three strays in a row are put between their neighbors, while no other reading moves" {
  logged: List<F64> = [0, 25, 50, 300, 325, 350, 150, 175, 200, 225, 250, 275]
  expect tidied(List.filled_by(12, i => (Time(5 + 5 * i), logged[i])))
    == List.filled_by(12, i => (Time(5 + 5 * i), F64(25 * i)))
}

test "a stray on either side of a gap is dropped" {
  expect tidied([(5, 0), (10, 200), (60, 900), (65, 300)]) == [(5, 0), (65, 300)]
}

test "a lone reading in the middle of a gap is left alone" {
  expect tidied([(5, 0), (40, 900), (80, 0)]) == [(5, 0), (40, 900), (80, 0)]
}

test "readings are put in order, and those from outside the shift are dropped" {
  expect tidied([(10, 25), (200, 0), (5, 0)]) == [(5, 0), (10, 25)]
}

type Degrees = Int where 0 <= it < 360

// Two that are nearer than this can land where a fast truck might really have turned.
type FarOff = Int where 130 <= it <= 500

fn leap(degrees: Degrees, meters: FarOff) -> Point {
  angle = F64(degrees).to_radians()
  Point(angle.cos(), angle.sin()).times(F64(meters))
}

// Any of the trail's 27 readings but the three at each end, which have too few neighbors to be
// sure.
type Inner = Size where 3 <= it < 24

test "wherever one or two readings stray to, each ends up near the truck" (
  first: (Inner, Degrees, FarOff),
  second: (Degrees, FarOff),
) {
  truth =
    shift_of(clockwise().map(curb => Leg { curb, lifts: if curb == down(2) { 4 } else { 0 } }))
  for apart in 0..=3 {
    var shift = copy truth
    for (i, degrees, meters) in [first, (Inner(min(first.0 + apart, 23)), second.0, second.1)] {
      shift.readings[i].at = truth.readings[i].at.plus(leap(degrees, meters))
    }

    tidy = shift.tidy_readings()
    expect tidy.size == truth.readings.size
    for i, reading in tidy { expect reading.at.distance_to(truth.readings[i].at) <= 45.0 }
  }
}

type RunStart = Size where 3 <= it <= 6
type Leaps = List<(Degrees, FarOff)> where it.size <= 3

test "on a straight road, a run of up to three strays is put back exactly" (
  start: RunStart,
  leaps: Leaps,
) {
  truth = List.filled_by(12, i => Reading { time: 5 + 5 * i, at: Point(F64(25 * i), 0), speed: 18 })
  var readings = copy truth
  for i, (degrees, meters) in leaps {
    readings[start + i].at = truth[start + i].at.plus(leap(degrees, meters))
  }

  expect Shift { start: 0, end: 100, readings, lifts: [] }.tidy_readings() == truth
}

test "a stray at either end of the trail is dropped" {
  expect tidied([(5, 200), (10, 25), (15, 50), (20, 75), (25, -99)])
    == [(10, 25), (15, 50), (20, 75)]
}

test "of two strays before a gap, the first stays with the last sound reading" {
  expect tidied([(5, 0), (10, 25), (15, 50), (20, 300), (25, -300), (60, 99)])
    == [(5, 0), (10, 25), (15, 50), (20, 50), (60, 99)]
}
