import ./geometry { Point }
import ./hamlet { clockwise, down, driving, hamlet, up }

fn matched(shift: Shift, pins: List<Pin> = []) -> List<Curb> {
  match_trail(Roads(hamlet()), shift, pins).path
}

test "the same square is matched to different curbs by its direction" {
  counterclockwise = [down(0), down(1), up(4), up(2), down(3), up(0)]
  expect matched(driving(clockwise())) == clockwise()
  expect matched(driving(counterclockwise)) == counterclockwise
}

test "a dead end is driven in and out" {
  path = [down(0), down(1), down(5), up(5), up(1), up(0)]
  expect matched(driving(path)) == path
}

test "a block that's driven three times over is three legs, and not one that runs backward" {
  path = [down(0), down(1), up(1), down(1), up(4), up(2), down(3), up(0)]
  expect matched(driving(path)) == path
}

type Wobble = Int where -12 <= it <= 12

test "wobble doesn't change the path" (wobbles: List<(Wobble, Wobble)>) {
  var shift = driving(clockwise())
  for i in 0..min(wobbles.size, shift.readings.size) {
    shift.readings[i].at = shift.readings[i].at.plus(Point(F64(wobbles[i].0), F64(wobbles[i].1)))
  }

  expect matched(shift) == clockwise()
}

test "a gap is bridged along the streets" {
  var shift = driving(clockwise())
  shift.readings.retain(reading => not 30 <= reading.time < 45)
  expect matched(shift) == clockwise()
}

test "with no readings, the truck goes out and comes home" {
  expect matched(Shift { start: 0, end: 600, readings: [], lifts: [] }) == [down(0), up(0)]
}

test "a pin moves its readings to another block" {
  track = match_trail(Roads(hamlet()), driving(clockwise()), [Pin { from: 30, to: 44, block: 5 }])
  moved = track.fixes.filter(fix => track.curb(fix).block == 5)
  expect moved.map(fix => fix.reading.time) == [32, 37, 42]
}

test "a pin on a block that doesn't exist is ignored" {
  expect matched(driving(clockwise()), pins: [Pin { from: 0, to: 90, block: 99 }]) == clockwise()
}

test "any readings and pins at all give a path that ends at the depot" (
  readings: List<(u8, F64, F64, u8)>,
  pins: List<Pin>,
) {
  logged = readings.map(((time, x, y, speed)) => Reading { time, at: Point(x, y), speed })
  expect matched(Shift { start: 0, end: 200, readings: logged, lifts: [] }, pins: pins).last()
    == up(0)
}
