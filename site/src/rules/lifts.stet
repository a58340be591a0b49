// Works out where each bin was lifted, from when it was.
import ./shift { Time }
import ./town { Curb }
import ./track { Fix, Track, is_gap }

// The least time that the truck has to stand still for a lift.
pub const lift_seconds = 9

// A jolt is a lift that was logged on the move, or too soon after another, as when a pothole shakes
// the arm's sensor. A lift in a gap is unplaced: the path there is only a guess, so no curb gets
// the credit.
pub type Place = at(Curb) | jolt(Curb) | unplaced

// `fix` is the reading that the place was taken from.
pub data Lift { time: Time, place: Place, fix: Fix? }

// Whether the reading just before or just after this time shows the truck standing on a curb. The
// limits are written out here, so that a slip in the code's own constants can't change the rule
// too.
pub spec fn is_working(track: Track, curb: Curb, time: Time) -> Bool {
  any i in 1..track.fixes.size {
    (before, after) = (track.fixes[i - 1], track.fixes[i])
    before.reading.time <= time < after.reading.time
      and after.reading.time - before.reading.time <= 20
      and (is_standing_on(track, before, curb) or is_standing_on(track, after, curb))
  }
}

// The fixes at the start and the end of the shift aren't readings, so they show nothing.
spec fn is_standing_on(track: Track, fix: Fix, curb: Curb) -> Bool {
  track.path.get(fix.leg) == curb
    and fix.reading.speed == 0
    and track.fixes.size >= 2
    and track.fixes[0].reading.time < fix.reading.time
    and fix.reading.time < track.fixes[track.fixes.size - 1].reading.time
}

// Whether a lift came under 9 seconds after another that the readings bear out. Of two in the same
// second, the one that was logged first counts as the earlier.
pub spec fn is_too_soon(track: Track, times: [Time], lift: Int) -> Bool {
  any other in 0..times.size {
    (times[other] < times[lift] or (times[other] == times[lift] and other < lift))
      and times[lift] - times[other] < 9
      and any curb: Curb { is_working(track, curb, times[other]) }
  }
}

// Of a burst of lifts, only the first is credited.
pub fn place_all(track: Track, times: [Time]) -> List<Lift> {
  claim result.map(lift => lift.time) == times
  claim every lift in result {
    if lift.place is :at(curb) { is_working(track, curb, lift.time) }
  }

  claim every curb: Curb {
    result.count(lift => lift.place == :at(curb))
      <= times.count(time => is_working(track, curb, time))
  }

  claim every later in 0..result.size {
    every earlier in 0..later {
      (one, other) = (result[earlier], result[later])
      if one.place is :at(_) and other.place is :at(_) { (one.time - other.time).abs() >= 9 }
    }
  }

  claim every i in 0..result.size {
    every curb: Curb {
      if (track.is_in_order() or track.fixes.size == 2) and is_working(track, curb, times[i]) {
        result[i].place is :at(_) or is_too_soon(track, times, i)
      }
    }
  }

  alone = times.map(time => place(track, time))
  List.filled_by(alone.size, i => {
    if alone[i].place is :at(curb) and follows_closely(alone, i) {
      Lift { ..alone[i], place: :jolt(curb) }
    } else {
      alone[i]
    }
  })
}

fn follows_closely(lifts: [Lift], lift: Size) -> Bool {
  for i, other in lifts {
    wait = lifts[lift].time - other.time
    is_earlier = wait > 0 or (wait == 0 and i < lift)
    if is_earlier and wait < lift_seconds and other.place is :at(_) { return true }
  }

  false
}

// Where a lift belongs, going by the readings alone.
fn place(track: Track, time: Time) -> Lift {
  claim result.time == time
  claim if result.place is :at(curb) { is_working(track, curb, time) }
  claim every curb: Curb {
    if (track.is_in_order() or track.fixes.size == 2) and is_working(track, curb, time) {
      result.place is :at(_)
    }
  }

  unplaced = Lift { time, place: :unplaced, fix: none }
  (before, after) = track.around(time) else return unplaced
  if is_gap(before, after) { return unplaced }
  if is_standing(track, before) {
    return Lift { time, place: :at(track.curb(before)), fix: before }
  }

  if is_standing(track, after) {
    return Lift { time, place: :at(track.curb(after)), fix: after }
  }

  slower = if before.reading.speed <= after.reading.speed { before } else { after }
  Lift { time, place: :jolt(track.curb(slower)), fix: slower }
}

// The fixes that put the truck at the depot have a speed of 0, but nobody saw it standing there.
fn is_standing(track: Track, fix: Fix) -> Bool {
  (start, end) = (track.fixes[0], track.fixes[track.fixes.size - 1])
  fix.reading.speed == 0 and start.reading.time < fix.reading.time < end.reading.time
}
