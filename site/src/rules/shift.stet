// What a truck records in a day. Times are in seconds since midnight.
import ./geometry { Point }

pub type Time = Int where 0 <= it <= 24 * 60 * 60

// Readings come every few seconds. Any longer than this without one is a gap.
pub const longest_silence = 20

// A reading that's this much further from its neighbors than the truck's speed explains is a stray.
const stray_meters = 45.0

// The speed is in km/h. It comes from the wheels, so it's right even when the position isn't.
pub data Reading { time: Time, at: Point, speed: Int }

// The truck is at the depot at `start` and at `end`. The arm logs the time of each lift, but not
// its place, and goes on doing so while the tracker has no signal.
pub data Shift { start: Time, end: Time, readings: List<Reading>, lifts: List<Time> }

// Whether a reading with this time and speed was logged during the shift. Its position is left out,
// since a stray's is mended.
pub spec fn Shift.has_logged(self, reading: Reading) -> Bool {
  @start < reading.time < @end and @readings.any(it => is_same_moment(it, reading))
}

pub spec fn is_same_moment(one: Reading, other: Reading) -> Bool {
  one.time == other.time and one.speed == other.speed
}

// Whether the shift has readings in the 20 seconds before a time, and in the 20 after it.
pub spec fn Shift.has_signal_around(self, time: Time) -> Bool {
  @readings.any(it => @start < it.time and time - 20 <= it.time < time)
    and @readings.any(it => it.time < @end and time < it.time <= time + 20)
}

// The shift's readings in order of time. A stray is put back between its neighbors, and not
// dropped, since its speed may be all that shows that the truck had stopped for a lift.
pub fn Shift.tidy_readings(self) -> List<Reading> {
  claim every reading in result { @has_logged(reading) }
  claim every later in 0..result.size {
    every earlier in 0..later { result[earlier].time <= result[later].time }
  }

  // Only a reading at the edge of a gap can be dropped.
  claim every reading in @readings {
    if @has_signal_around(reading.time) { result.any(it => is_same_moment(it, reading)) }
  }

  var readings = @readings.filter(it => @start < it.time < @end).sorted_by(it => it.time)
  for count in 1..=2 { put_back_strays(edit readings, count) }

  // A stray beside a gap has only one neighbor to go by, so it's dropped, and the gap grows.
  var kept = List<Reading>()
  for i, reading in readings {
    invariant every done in readings[..i] {
      if @has_signal_around(done.time) { kept.any(it => is_same_moment(it, done)) }
    }

    is_stray =
      0 < i < readings.size - 1 and is_stray_at_edge(readings[i - 1], reading, readings[i + 1])
    if not is_stray { kept.push(reading) }
  }

  kept
}

// Mends each run of `count` readings that leaps away from the trail and back again.
fn put_back_strays(edit readings: [Reading], count: Int) {
  claim every i in 0..readings.size { is_same_moment(readings[i], (old readings)[i]) }

  for end in count + 1..readings.size {
    first = end - count
    (before, after) = (readings[first - 1], readings[end])
    if is_leap(before, readings[first]) and is_leap(readings[end - 1], after) {
      for i in 0..count {
        readings[first + i].at = before.at.toward(after.at, F64(i + 1) / F64(count + 1))
      }
    }
  }
}

fn is_stray_at_edge(earlier: Reading, reading: Reading, later: Reading) -> Bool {
  (is_leap(earlier, reading) and later.time - reading.time > longest_silence)
    or (is_leap(reading, later) and reading.time - earlier.time > longest_silence)
}

fn is_leap(from: Reading, to: Reading) -> Bool {
  driven = F64(max(from.speed, to.speed)) / 3.6 * F64(to.time - from.time)
  to.time - from.time <= longest_silence and from.at.distance_to(to.at) > driven + stray_meters
}
