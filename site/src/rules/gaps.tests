import ./geometry { Point }
import ./hamlet { Leg, clockwise, down, driving, hamlet, shift_of, up }
import ./matching { match_trail }
import ./shift { Reading, Shift }

fn gaps_of(shift: Shift) -> List<Gap> {
  roads = Roads(hamlet())
  find(roads, match_trail(roads, shift, []), shift.lifts)
}

// Once round the square, with no signal on North Street or East Street. That's 125 s in all.
fn dark_corner() -> Shift {
  shift_of(clockwise().map(curb => {
    is_dark = curb.block is 2 | 4
    Leg { curb, lifts: if is_dark { 4 } else { 0 }, is_dark }
  }))
}

expect gaps_of(driving(clockwise())).is_empty()

test "a gap reaches only as far as its lifts leave time for" {
  // Eight lifts leave 53 s, or 477 m. Far Close and back would make the way 670 m.
  [gap] = gaps_of(dark_corner()) else panic("there's one gap")
  expect gap.seconds() == 125 and gap.lifts == 8
  expect gap.reach == [up(3), down(2), down(4), up(1)]

  [idle] = gaps_of(Shift { ..dark_corner(), lifts: [] }) else panic("there's one gap")
  expect idle.reach.has(down(5)) and idle.reach.has(up(5))
}

test "lifts just outside a gap take no time from its reach" {
  // Five lifts leave 80 s, or 720 m. One more would leave too little for Far Close.
  [gap] = gaps_of(Shift { ..dark_corner(), lifts: [24, 42, 54, 66, 78, 102, 155] })
    else panic("there's one gap")
  expect (gap.from.reading.time, gap.to.reading.time) == (27, 152)
  expect gap.lifts == 5 and gap.reach.has(down(5))
}

type Before = Time where it < 27
type Inside = Time where 27 <= it < 152
type After = Time where 152 <= it <= 180

test "a gap is the same whatever was lifted before or after it" (
  before: List<Before>,
  inside: List<Inside>,
  after: List<After>,
) {
  own = inside.map(it => Time(it))
  all = before.map(it => Time(it)) + own + after.map(it => Time(it))
  gaps = gaps_of(Shift { ..dark_corner(), lifts: all })
  expect gaps == gaps_of(Shift { ..dark_corner(), lifts: own }) and gaps[0].lifts == own.size
}

test "a gap that begins at a junction reaches down every street there" {
  // The first fix is matched to West Street, but in 45 s the truck could have gone east instead.
  fixes = [(0, 0, 5.0), (45, 2, 100.0)].map(((time, leg, along)) => Fix {
    reading: Reading { time, at: Point(0, 0), speed: 20 },
    leg,
    along,
  })

  gaps = find(Roads(hamlet()), Track { path: [up(3), down(2), down(4)], fixes }, [])
  expect gaps[0].reach.has(down(1))
}

test "a tracker that dies leaves a gap to the end of the shift" {
  var shift = driving(clockwise())
  shift.readings.retain(reading => reading.time < 45)
  expect gaps_of(shift).map(gap => (gap.from.reading.time, gap.to.reading.time)) == [(42, 90)]
}

test "a day with no readings could have been spent anywhere" {
  gaps = gaps_of(Shift { start: 0, end: 3600, readings: [], lifts: [] })
  expect hamlet().curbs().all(curb => gaps[0].reach.has(curb))
}

test "a rattling arm doesn't use up a gap's time" {
  // The truck tears down Far Close in the dark, which logs four lifts in ten seconds, and collects
  // the other side on its way back.
  shift = shift_of([
    Leg { curb: down(0) },
    Leg { curb: down(1) },
    Leg { curb: down(5), lifts: 4, is_fast: true, is_dark: true },
    Leg { curb: up(5), lifts: 3, is_dark: true },
    Leg { curb: up(1) },
    Leg { curb: up(0) },
  ])

  [gap] = gaps_of(shift) else panic("there's one gap")
  expect gap.seconds() == 80 and gap.lifts == 7
  expect gap.reach.has(down(5)) and gap.reach.has(up(5))

  // The three real lifts still count, so there was no time for North Street.
  expect not gap.reach.has(up(2))
}
