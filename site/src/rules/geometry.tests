fn corner() -> Line { Line([Point(0, 0), Point(30, 0), Point(30, 40)]) }

expect corner().length == 70.0
expect corner().pose_at(40.0) == Pose { at: Point(30, 10), heading: Point(0, 1) }
expect corner().reversed().pose_at(10.0).at == Point(30, 30)

test "the right of someone going east is south" {
  expect corner().pose_at(10.0).beside(5.0) == Point(10, 5)
}

test "a point is projected onto the nearest piece, or the nearest end" {
  expect corner().project(Point(36, 20)) == Projection { along: 50.0, distance: 6.0 }
  expect corner().project(Point(-3, -4)) == Projection { along: 0.0, distance: 5.0 }
}

test "a curve joins its ends, and bulges to the right" {
  curve = Line.curve(Point(0, 0), Point(100, 0), 30.0)
  expect curve.points.first() == Point(0, 0) and curve.points.last() == Point(100, 0)
  expect curve.pose_at(curve.length / 2.0).at.distance_to(Point(50, 30)) < 0.01
}
