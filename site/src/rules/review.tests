import ./geometry { Point }
import ./hamlet { Leg, clockwise, down, hamlet, shift_of, up }
import ./matching { Pin }
import ./notes { Closure }
import ./shift { Reading, Time }
import ./verdicts { Ruling, Status }

// The truck goes clockwise. It collects West Street, tears down North Street with its arm rattling,
// collects East Street in the dark and Far Close in the light, and lifts one bin on South Street.
fn a_bad_day(notes: Notes) -> Review {
  shift = shift_of([
    Leg { curb: down(0) },
    Leg { curb: up(3), lifts: 4 },
    Leg { curb: down(2), lifts: 4, is_fast: true },
    Leg { curb: down(4), lifts: 4, is_dark: true },
    Leg { curb: down(5), lifts: 3 },
    Leg { curb: up(5), lifts: 4 },
    Leg { curb: up(1), lifts: 1 },
    Leg { curb: up(0) },
  ])

  review(Roads(hamlet()), [up(3), down(3), down(4), up(5), up(1), up(3)], shift, notes)
}

fn statuses(found: Review) -> List<(Curb, Status)> {
  found.verdicts.map(it => (it.curb, it.status))
}

test "each planned curb is judged once, and the far side of a street gets no credit" {
  expect statuses(a_bad_day(Notes {})) == [
    (up(3), :collected),
    (down(3), :missed),
    (down(4), :unknown),
    (up(5), :collected),
    (up(1), :passed),
  ]
}

// The truck goes clockwise. Its readings on North Street, from 32 s to 87 s, show 7 km/h, apart
// from those at `slow_times`.
fn crawl(lift_times: List<Time>, slow_times: List<Time>, slow_speed: Int = 0) -> Shift {
  legs = clockwise().map(curb => Leg { curb, lifts: if curb == down(2) { 1 } else { 0 } })
  var shift = Shift { ..shift_of(legs), lifts: lift_times }
  for edit reading in shift.readings {
    if 32 <= reading.time <= 87 {
      reading.speed = if slow_times.has(reading.time) { slow_speed } else { 7 }
    }
  }

  shift
}

fn judged(shift: Shift, curb: Curb = down(2)) -> (Status, Size) {
  verdict = review(Roads(hamlet()), [curb], shift, Notes {}).verdicts[0]
  (verdict.status, verdict.evidence.lifts)
}

test "a truck that never stops has only passed, whatever its arm logs or the supervisor says" {
  shift = crawl([45, 60, 75], [])
  expect judged(shift) == (:passed, 0)

  vouched = Notes { rulings: [Ruling { curb: down(2), finding: :collected, note: "" }] }
  found = review(Roads(hamlet()), [down(2)], shift, each(Notes {}, vouched))
  expect statuses(found) == [(down(2), :passed)] and found.return_trip.stops == [down(2)]
  expect not found.verdicts[0].evidence.allows(:collected)
}

test "only the lifts beside a reading of 0 km/h count" {
  expect judged(crawl([45, 60, 75], [47, 62, 77])) == (:collected, 3)
  expect judged(crawl([45, 60, 75], [47, 62])) == (:passed, 2)
  expect judged(crawl([45, 60, 75], [47, 62, 77], slow_speed: 1)) == (:passed, 0)
}

test "an arm that rattles while the truck stands doesn't collect a curb" {
  stops: List<Time> = [52, 57, 67, 72]
  expect judged(crawl([50, 51, 53], stops)) == (:passed, 1)
  expect judged(crawl([50, 50, 50], stops)) == (:passed, 1)
  expect judged(crawl([74, 50, 66, 58], stops)) == (:passed, 1)
  expect judged(crawl([50, 59, 68], stops)) == (:collected, 3)
}

test "the start and the end of a shift don't show the truck standing on the depot's drive" {
  // The first reading is at 2 s and the last at 132 s, both at 29 km/h.
  expect judged(crawl([1, 134], []), curb: each(down(0), up(0))) == (:passed, 0)
}

test "the return trip takes in unknown curbs only when it's asked to" {
  expect a_bad_day(Notes {}).return_trip.stops.map(it => it.index()).sorted() == [3, 6]
  expect a_bad_day(Notes { revisits_unknown: true }).return_trip.stops.has(down(4))
}

test "a miss that the supervisor confirms joins the return trip" {
  ruling = Ruling { curb: down(4), finding: :not_collected, note: "" }
  expect a_bad_day(Notes { rulings: [ruling] }).return_trip.stops.has(down(4))
}

test "a miss on a blocked street stays on the list" {
  back = a_bad_day(Notes { closures: [Closure { block: 3, reason: "Flooded" }] }).return_trip
  expect back.stops == [up(1)] and back.waiting == [down(3)]
}

test "any notes at all, even with the depot closed, give a trip that comes home" (notes: Notes) {
  expect a_bad_day(notes).return_trip.path.last() == up(0)
}

// These are small, so that times tie, readings fall near the streets and notes name real blocks.
type Second = Int where 0 <= it <= 90
type Tens = Int where -12 <= it <= 28
type BlockNumber = Size where it <= 6

test "a review finishes on any jumble of readings, lifts, pins and closures" (
  end: Second,
  readings: List<(Second, Tens, Tens, u8)>,
  lift_times: List<Second>,
  pins: List<(Second, Second, BlockNumber)>,
  closed: List<BlockNumber>,
) {
  shift = Shift {
    start: 5,
    end,
    readings: readings.map(((time, x, y, speed)) => Reading {
      time,
      at: Point(F64(10 * x), F64(10 * y)),
      speed,
    }),
    lifts: lift_times.map(time => Time(time)),
  }

  notes = Notes {
    pins: pins.map(((from, to, block)) => Pin { from, to, block }),
    closures: closed.map(block => Closure { block, reason: "" }),
    revisits_unknown: true,
  }

  found = review(Roads(hamlet()), hamlet().curbs(), shift, notes)
  collected = found.verdicts.count(it => it.status == :collected)
  expect collected + found.return_trip.approaches().size + found.return_trip.waiting.size == 12
}
