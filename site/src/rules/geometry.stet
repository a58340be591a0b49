// Points and lines on the map. Distances are in meters, and y grows southward, as on a screen.

pub data Point { x: F64, y: F64 }

pub fn Point.new(x: F64, y: F64) -> Point { Point { x, y } }

pub fn Point.plus(self, other: Point) -> Point { Point(@x + other.x, @y + other.y) }

pub fn Point.minus(self, other: Point) -> Point { Point(@x - other.x, @y - other.y) }

pub fn Point.times(self, factor: F64) -> Point { Point(@x * factor, @y * factor) }

pub fn Point.dot(self, other: Point) -> F64 { @x * other.x + @y * other.y }

pub fn Point.distance_to(self, other: Point) -> F64 {
  offset = other.minus(self)
  offset.dot(offset).sqrt()
}

// The point that's `share` of the way from this one to the other.
pub fn Point.toward(self, other: Point, share: F64) -> Point {
  @plus(other.minus(self).times(share))
}

// A position, and the direction of travel there, whose length is 1.
pub data Pose { at: Point, heading: Point }

// The point that's this far to the driver's right.
pub fn Pose.beside(self, meters: F64) -> Point {
  @at.plus(Point(-@heading.y, @heading.x).times(meters))
}

// The angle of the heading, clockwise from east.
pub fn Pose.degrees(self) -> F64 { @heading.y.atan2(@heading.x).to_degrees() }

// The place on a line that's nearest to a point: how far along it is, and how far from the point.
pub data Projection { along: F64, distance: F64 }

// The center line of a street, as straight pieces.
pub type Line { pub readonly points: List<Point>, pub readonly length: F64 } where points.size >= 2

pub fn Line.new(take points: List<Point>) -> Line {
  require points.size >= 2

  var length = 0.0
  for i in 1..points.size { length += points[i - 1].distance_to(points[i]) }
  Line { points, length }
}

// A line that bows out to its right by about `bulge`, or to its left if that's negative.
pub fn Line.curve(from: Point, to: Point, bulge: F64) -> Line {
  if bulge == 0.0 { return Line([from, to]) }

  // A cubic Bézier curve goes three quarters of the way to its control points. They're further
  // apart for a deeper curve, to keep it round.
  inset = (1.0 - bulge.abs() / from.distance_to(to)) / 3.0
  heading = direction(from, to)
  first = Pose { at: from.toward(to, inset), heading }.beside(bulge / 0.75)
  second = Pose { at: from.toward(to, 1.0 - inset), heading }.beside(bulge / 0.75)
  Line(List.filled_by(17, i => {
    share = F64(i) / 16.0
    middle = first.toward(second, share)
    early = from.toward(first, share).toward(middle, share)
    late = middle.toward(second.toward(to, share), share)
    early.toward(late, share)
  }))
}

fn direction(from: Point, to: Point) -> Point { to.minus(from).times(1.0 / from.distance_to(to)) }

pub fn Line.reversed(self) -> Line { Line { points: @points.reversed(), length: @length } }

// Beyond either end, the line goes straight on.
pub fn Line.pose_at(self, along: F64) -> Pose {
  var left = along, i = 1
  while i < @points.size - 1 and left > @points[i - 1].distance_to(@points[i]) {
    left -= @points[i - 1].distance_to(@points[i])
    i += 1
  }

  heading = direction(@points[i - 1], @points[i])
  Pose { at: @points[i - 1].plus(heading.times(left)), heading }
}

pub fn Line.project(self, point: Point) -> Projection {
  var best = Projection { along: 0.0, distance: F64.infinity() }, passed = 0.0
  for i in 1..@points.size {
    (from, to) = (@points[i - 1], @points[i])
    length = from.distance_to(to)
    along = point.minus(from).dot(direction(from, to)).clamp(0.0, length)
    distance = from.toward(to, along / length).distance_to(point)
    if distance < best.distance { best = Projection { along: passed + along, distance } }
    passed += length
  }

  best
}
