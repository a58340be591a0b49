// Each reading is a time and a distance east, at 5 m a second.
fn tidied(readings: [(Time, F64)]) -> List<(Time, F64)> {
  logged = readings.map(((time, x)) => Reading { time, at: Point(x, 0), speed: 18 })
  Shift { start: 0, end: 100, readings: logged, lifts: [] }.tidy_readings()
    .map(it => (it.time, it.at.x))
}

test "a reading that leaps away and back is put between its neighbors" {
  expect tidied([(5, 0), (10, 25), (15, 200), (20, 75)]) == [(5, 0), (10, 25), (15, 50), (20, 75)]
}

test "so are two in a row" {
  expect tidied([(5, 0), (10, 200), (15, 210), (20, 75)]) == [(5, 0), (10, 25), (15, 50), (20, 75)]
}

test "a stray on either side of a gap is dropped" {
  expect tidied([(5, 0), (10, 200), (60, 900), (65, 300)]) == [(5, 0), (65, 300)]
}

test "a lone reading in the middle of a gap is left alone" {
  expect tidied([(5, 0), (40, 900), (80, 0)]) == [(5, 0), (40, 900), (80, 0)]
}

test "readings are put in order, and those from outside the shift are dropped" {
  expect tidied([(10, 25), (200, 0), (5, 0)]) == [(5, 0), (10, 25)]
}
