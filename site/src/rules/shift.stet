// What a truck records in a day. Times are in seconds since midnight.
import ./geometry { Point }
import ./strays

pub type Time = Int where 0 <= it <= 24 * 60 * 60

// Readings come every few seconds. Any longer than this without one is a gap.
pub const longest_silence = 20

// The speed is in km/h. It comes from the wheels, so it's right even when the position isn't.
pub data Reading { time: Time, at: Point, speed: Int }

// The truck is at the depot at `start` and at `end`. The arm logs the time of each lift, but not
// its place, and goes on doing so while the tracker has no signal.
pub data Shift { start: Time, end: Time, readings: List<Reading>, lifts: List<Time> }

// Whether a reading with this time and speed was logged during the shift. Its position is left out,
// since a stray's is mended.
pub spec fn Shift.has_logged(self, reading: Reading) -> Bool {
  @start < reading.time < @end and @readings.any(it => is_same_moment(it, reading))
}

pub spec fn is_same_moment(one: Reading, other: Reading) -> Bool {
  one.time == other.time and one.speed == other.speed
}

// Whether the shift has readings in the 20 seconds before a time, and in the 20 after it.
pub spec fn Shift.has_signal_around(self, time: Time) -> Bool {
  @readings.any(it => @start < it.time and time - 20 <= it.time < time)
    and @readings.any(it => it.time < @end and time < it.time <= time + 20)
}

// The shift's readings in order of time. A stray is put back between its neighbors, and not
// dropped, since its speed may be all that shows that the truck had stopped for a lift.
pub fn Shift.tidy_readings(self) -> List<Reading> {
  claim every reading in result { @has_logged(reading) }
  claim every later in 0..result.size {
    every earlier in 0..later { result[earlier].time <= result[later].time }
  }

  // Only a reading at the edge of a gap can be dropped.
  claim every reading in @readings {
    if @has_signal_around(reading.time) { result.any(it => is_same_moment(it, reading)) }
  }

  readings = @readings.filter(it => @start < it.time < @end).sorted_by(it => it.time)
  is_stray = strays.find(readings)
  var sound = List<Reading>()
  for i, reading in readings {
    if not is_stray[i] { sound.push(reading) }
  }

  // A stray beside a gap or at an end has only one neighbor to go by, so it's dropped.
  var kept = List<Reading>()
  for i, reading in readings {
    invariant every done in readings[..i] {
      if @has_signal_around(done.time) { kept.any(it => is_same_moment(it, done)) }
    }

    if not is_stray[i] {
      kept.push(reading)
    } else if has_both_neighbors(readings, reading.time) {
      kept.push(Reading { ..reading, at: strays.place(reading, sound) })
    }
  }

  kept
}

fn has_both_neighbors(readings: [Reading], time: Time) -> Bool {
  readings.any(it => 0 < time - it.time <= longest_silence)
    and readings.any(it => 0 < it.time - time <= longest_silence)
}
