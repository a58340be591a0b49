// Works out where each bin was lifted, from when it was.
import ./shift { Time }
import ./town { Curb }
import ./track { Fix, Track, is_gap }

// The arm can't lift a bin at more than a walking pace, in km/h.
pub const working_speed = 8

// A jolt is a lift that was logged at speed, as when a pothole shakes the arm's sensor. A lift in a
// gap is unplaced: the path there is only a guess, so no curb gets the credit.
pub type Place = at(Curb) | jolt(Curb) | unplaced

// `fix` is the reading that the place was taken from.
pub data Lift { time: Time, place: Place, fix: Fix? }

// Whether the readings show the truck working along a curb at this time. The limits are written out
// here, so that a slip in the code's own constants can't change the rule too.
pub spec fn is_working(track: Track, curb: Curb, time: Time) -> Bool {
  any i in 1..track.fixes.size {
    (before, after) = (track.fixes[i - 1], track.fixes[i])
    before.reading.time <= time < after.reading.time
      and after.reading.time - before.reading.time <= 20
      and (is_slow_on(track, before, curb) or is_slow_on(track, after, curb))
  }
}

spec fn is_slow_on(track: Track, fix: Fix, curb: Curb) -> Bool {
  track.path.get(fix.leg) == curb and fix.reading.speed <= 8
}

pub fn place(track: Track, time: Time) -> Lift {
  claim result.time == time
  claim if result.place is :at(curb) { is_working(track, curb, time) }
  claim every curb: Curb {
    if (track.is_in_order() or track.fixes.size == 2) and is_working(track, curb, time) {
      result.place is :at(_)
    }
  }

  unplaced = Lift { time, place: :unplaced, fix: none }
  (before, after) = track.around(time) else return unplaced
  if is_gap(before, after) { return unplaced }
  fix = if before.reading.speed <= after.reading.speed { before } else { after }
  curb = track.curb(fix)
  Lift {
    time,
    place: if fix.reading.speed <= working_speed { :at(curb) } else { :jolt(curb) },
    fix,
  }
}
