import ./geometry { Point }
import ./hamlet { down }
import ./shift { Reading }

// The place of a lift at 101 s, with a reading on one curb at 100 s and the next on another.
fn place_between(first_speed: Int, second_speed: Int, second_time: Time) -> Place {
  fixes = [(100, first_speed, 0), (second_time, second_speed, 1)].map(((time, speed, leg)) => Fix {
    reading: Reading { time, at: Point(0, 0), speed },
    leg,
    along: 0.0,
  })

  place(Track { path: [down(1), down(5)], fixes }, 101).place
}

test "a lift belongs to the curb where the truck was slower" {
  expect place_between(0, 15, 105) == :at(down(1))
  expect place_between(15, 0, 105) == :at(down(5))
}

test "a lift above 8 km/h is a jolt" {
  expect place_between(8, 30, 105) == :at(down(1))
  expect place_between(9, 30, 105) == :jolt(down(1))
}

test "a lift in a silence of over 20 seconds has no place" {
  expect place_between(0, 0, 120) == :at(down(1))
  expect place_between(0, 0, 121) == :unplaced
}

expect place(Track { path: [], fixes: [] }, 5).place == :unplaced

test "a jolt at speed doesn't use up the arm's time for the lift after it" {
  fixes = [(100, 30), (105, 30), (110, 0)].map(((time, speed)) => Fix {
    reading: Reading { time, at: Point(0, 0), speed },
    leg: 0,
    along: 0.0,
  })

  placed = place_all(Track { path: [down(1)], fixes }, [103, 108, 109])
  expect placed.map(lift => lift.place) == [:jolt(down(1)), :at(down(1)), :jolt(down(1))]
}
