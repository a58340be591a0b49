fn believable_times(readings: [(Time, F64)]) -> List<Time> {
  logged = readings.map(((time, x)) => Reading { time, at: Point(x, 0), speed: 18 })
  Shift { start: 0, end: 100, readings: logged, lifts: [] }.believable_readings().map(it => it.time)
}

test "a reading that leaps away and back is dropped" {
  expect believable_times([(5, 0), (10, 25), (15, 200), (20, 75), (25, 100)]) == [5, 10, 20, 25]
}

test "a lone reading in the middle of a gap is kept" {
  expect believable_times([(5, 0), (40, 900), (80, 0)]) == [5, 40, 80]
}

test "readings are put in order, and those from outside the shift are dropped" {
  expect believable_times([(10, 25), (200, 0), (5, 0)]) == [5, 10]
}
