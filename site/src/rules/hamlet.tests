// A town that's small enough to work answers out by hand. Each block of the square is 120 m long,
// and has four homes on each side.
//
//              North Street (2)
//            +-----------------+
//   West (3) |                 | East (4)
//   ---------+-----------------+----------o
//   Depot (0)  South Street (1)  Far Close (5)
import ./geometry { Point }
import ./shift { Reading, Shift }
import ./survey { Street }
import ./town { Curb, Town }

pub fn hamlet() -> Town {
  survey.survey([
    Street { name: "Depot Drive", through: [Point(-100, 120), Point(0, 120)], built: :neither },
    Street { name: "South Street", through: [Point(0, 120), Point(120, 120)] },
    Street { name: "North Street", through: [Point(0, 0), Point(120, 0)] },
    Street { name: "West Street", through: [Point(0, 0), Point(0, 120)] },
    Street { name: "East Street", through: [Point(120, 0), Point(120, 120)] },
    Street { name: "Far Close", through: [Point(120, 120), Point(240, 120)] },
  ])
}

// Going east or south down a block.
pub fn down(block: Size) -> Curb { Curb { block, is_forward: true } }

// Going west or north.
pub fn up(block: Size) -> Curb { Curb { block, is_forward: false } }

// What the truck does on one curb. It crawls from bin to bin, and otherwise goes at 29 km/h.
pub data Leg { curb: Curb, lifts: Size = 0, is_fast: Bool = false, is_dark: Bool = false }

// A shift with a reading every five seconds and no wobble. A slow leg takes 60 s, and a fast
// one 15. On a slow leg, the reading just before each lift shows the truck standing.
pub fn shift_of(legs: [Leg]) -> Shift {
  town = hamlet()
  var shift = Shift { start: 0, end: 0, readings: [], lifts: [] }
  for leg in legs {
    is_slow = leg.lifts > 0 and not leg.is_fast
    count = if is_slow { 12 } else { 3 }
    for i in 0..leg.lifts {
      shift.lifts.push(shift.end + (i + 1) * count * 5 / (leg.lifts + 1))
    }

    for i in 0..count {
      time = shift.end + 5 * i + 2
      at = town.pose(leg.curb, town.length(leg.curb) * (F64(i) + 0.5) / F64(count)).at
      is_lifting = shift.lifts.any(lift => time <= lift < time + 5)
      speed = if not is_slow { 29 } else if is_lifting { 0 } else { 7 }
      if not leg.is_dark { shift.readings.push(Reading { time, at, speed }) }
    }

    shift.end += 5 * count
  }

  shift
}

pub fn driving(path: [Curb]) -> Shift { shift_of(path.map(curb => Leg { curb })) }

pub fn clockwise() -> List<Curb> { [down(0), up(3), down(2), down(4), up(1), up(0)] }
