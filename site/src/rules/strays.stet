// Finds the readings that leap away from the trail, and works out where they belong.
import ./geometry { Point }
import ./shift { Reading, longest_silence }

// Calling a reading a stray has to save this many meters that the truck's speed doesn't explain. It
// takes a little more at either end of the trail, where there's less to go by.
const stray_meters = 45.0
const end_stray_meters = 50.0

// The most strays that are looked for in a row.
const longest_run = 4

// The least cost of any way to explain the trail that trusts a reading, and the reading that it
// trusts before that one.
data Score { cost: F64, previous: Size? }

// Whether each reading is a stray. They're weighed all together, since a sound reading beside a
// stray seems to leap just as far as the stray does.
pub fn find(readings: [Reading]) -> List<Bool> {
  claim result.size == readings.size

  // The last score is for the trail as a whole.
  var scores = List<Score>()
  for i in 0..=readings.size { scores.push(best_score(readings, scores, i)) }

  var is_stray = List.filled(readings.size, true), trusted = scores[readings.size].previous
  while trusted is some(i) {
    is_stray[i] = false
    trusted = scores[i].previous
  }

  is_stray
}

fn best_score(readings: [Reading], scores: [Score], next: Size) -> Score {
  var best = Score { cost: end_stray_meters * F64(next), previous: none }
  for previous in max(0, next - longest_run - 1)..next {
    skipped = F64(next - previous - 1)
    step = if next < readings.size {
      stray_meters * skipped + unexplained_meters(readings[previous..next + 1])
    } else {
      end_stray_meters * skipped
    }

    cost = scores[previous].cost + step
    if cost < best.cost { best = Score { cost, previous } }
  }

  best
}

// How much further the last of these readings is from the first than their speeds explain. The
// truck could have gone anywhere in a gap.
fn unexplained_meters(readings: [Reading]) -> F64 {
  var driven = 0.0
  for i in 1..readings.size {
    (from, to) = (readings[i - 1], readings[i])
    if to.time - from.time > longest_silence { return 0.0 }
    driven += F64(max(from.speed, to.speed)) / 3.6 * F64(to.time - from.time)
  }

  max(0.0, readings[0].at.distance_to(readings[readings.size - 1].at) - driven)
}

// A stray belongs between the sound readings around it, or beside a gap, at the only one there is.
pub fn place(stray: Reading, sound: [Reading]) -> Point {
  near = sound.filter(it => (it.time - stray.time).abs() <= longest_silence)
  match (
    near.last_where(it => it.time <= stray.time),
    near.first_where(it => it.time > stray.time),
  ) {
    (some(from), some(to)) =>
      from.at.toward(to.at, F64(stray.time - from.time) / F64(to.time - from.time))
    (some(only), none) | (none, some(only)) => only.at
    (none, none) => stray.at
  }
}
