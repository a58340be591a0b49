import ./geometry { Point }
import ./hamlet { down, hamlet }

// The truck rounds the corner from North Street into East Street, and then loses its signal.
fn position_at(time: F64) -> Point? {
  fixes = [(10, 0, 100.0), (20, 1, 60.0), (90, 1, 110.0)].map(((at, leg, along)) => Fix {
    reading: Reading { time: at, at: Point(0, 0), speed: 29 },
    leg,
    along,
  })

  Track { path: [down(2), down(4)], fixes }.pose_at(hamlet(), time)?.at
}

test "between readings, the truck follows the street and doesn't cut the corner" {
  expect position_at(11.25) == Point(110, 0)
  expect position_at(15.0) == Point(120, 20)
}

test "the truck has no position in a gap, or outside its shift" {
  expect position_at(each(-1.0, 5.0, 50.0, 95.0)) is none
}
