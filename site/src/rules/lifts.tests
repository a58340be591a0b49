import ./geometry { Point }
import ./hamlet { down }
import ./shift { Reading }

// Each reading is a time, a speed and a leg. They go between the two fixes for the depot.
fn track_of(readings: List<(Time, Int, Size)>) -> Track {
  moments: List<(Time, Int, Size)> = [(0, 0, 0)] + readings + [(200, 0, 1)]
  fixes = moments.map(((time, speed, leg)) => Fix {
    reading: Reading { time, at: Point(0, 0), speed },
    leg,
    along: 0.0,
  })

  Track { path: [down(1), down(5)], fixes }
}

// The place of a lift at 101 s, with a reading on one curb at 100 s and the next on another.
fn place_between(first_speed: Int, second_speed: Int, second_time: Time) -> Place {
  place(track_of([(100, first_speed, 0), (second_time, second_speed, 1)]), 101).place
}

test "a lift belongs to the curb where the truck was standing, or to the first of two" {
  expect place_between(0, 15, 105) == :at(down(1))
  expect place_between(15, 0, 105) == :at(down(5))
  expect place_between(0, 0, 105) == :at(down(1))
}

test "a lift between two moving readings is a jolt, on the curb where the truck was slower" {
  expect place_between(each(1, 8, 9), 30, 105) == :jolt(down(1))
  expect place_between(30, 1, 105) == :jolt(down(5))
}

test "a lift in a silence of over 20 seconds has no place" {
  expect place_between(0, 0, 120) == :at(down(1))
  expect place_between(0, 0, 121) == :unplaced
}

expect place(Track { path: [], fixes: [] }, 5).place == :unplaced

test "a jolt at speed doesn't use up the arm's time for the lift after it" {
  placed = place_all(track_of([(100, 30, 0), (105, 30, 0), (110, 0, 0)]), [103, 108, 109])
  expect placed.map(lift => lift.place) == [:jolt(down(1)), :at(down(1)), :jolt(down(1))]
}
