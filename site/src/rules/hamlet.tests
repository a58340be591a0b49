// A town that's small enough to work answers out by hand. Each block of the square is 120 m long,
// and has four homes on each side.
//
//              North Street (2)
//            +-----------------+
//   West (3) |                 | East (4)
//   ---------+-----------------+----------o
//   Depot (0)  South Street (1)  Far Close (5)
import ./geometry { Point }
import ./survey { Street }
import ./town { Curb, Town }

pub fn hamlet() -> Town {
  survey.survey([
    Street { name: "Depot Drive", through: [Point(-100, 120), Point(0, 120)], built: :neither },
    Street { name: "South Street", through: [Point(0, 120), Point(120, 120)] },
    Street { name: "North Street", through: [Point(0, 0), Point(120, 0)] },
    Street { name: "West Street", through: [Point(0, 0), Point(0, 120)] },
    Street { name: "East Street", through: [Point(120, 0), Point(120, 120)] },
    Street { name: "Far Close", through: [Point(120, 120), Point(240, 120)] },
  ])
}

// Going east or south down a block.
pub fn down(block: Size) -> Curb { Curb { block, is_forward: true } }

// Going west or north.
pub fn up(block: Size) -> Curb { Curb { block, is_forward: false } }
