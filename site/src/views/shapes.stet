// SVG path data for the things on the map. Many small shapes share a path, so that a day's twelve
// hundred readings are one element.
import ../rules/geometry { Point, Pose }
import ../rules/town { Curb, Town }

// How far to the right of a street's center line things are drawn, in meters.
pub const lane_offset = 3.5
pub const curb_offset = 11.0
pub const house_offset = 22.0

fn pair(point: Point) -> Text { "{point.x.to_fixed(1)} {point.y.to_fixed(1)}" }

pub fn line(points: [Point]) -> Text {
  if points.is_empty() { "" } else { "M" + points.map(pair).join("L") }
}

// Each is a line with no length, which a round cap turns into a dot.
pub fn dots(points: [Point]) -> Text { points.map(point => "M{pair(point)}h0").join("") }

// Points beside a curb, which stop `margin` short of the junction at each end.
fn beside(town: Town, curb: Curb, offset: F64, margin: F64) -> List<Point> {
  pieces = town.side(curb).line.points.size - 1
  room = town.length(curb) - 2.0 * margin
  List.filled_by(
    pieces + 1,
    i => town.pose(curb, margin + room * F64(i) / F64(pieces)).beside(offset),
  )
}

pub fn strip(town: Town, curb: Curb, offset: F64 = curb_offset) -> Text {
  line(beside(town, curb, offset, 17.0))
}

pub fn center(town: Town, block: Size) -> Text { line(town.blocks[block].forward.line.points) }

// A path keeps to the right, so a street that's driven both ways shows two lines.
pub fn lane(town: Town, path: [Curb]) -> Text {
  line(path.flat_map(curb => beside(town, curb, lane_offset, 7.0)))
}

// The point that's `ahead` of a pose and `right` of it.
fn near(pose: Pose, ahead: F64, right: F64) -> Point {
  pose.beside(right).plus(pose.heading.times(ahead))
}

// A chevron on each curb of a path, to show which way it goes.
pub fn arrows(town: Town, path: [Curb]) -> Text {
  path
    .map(curb => {
      pose = town.pose(curb, town.length(curb) * 0.25)
      line([
        near(pose, -3.5, lane_offset - 3.0),
        near(pose, 0.5, lane_offset),
        near(pose, -3.5, lane_offset + 3.0),
      ])
    })
    .join("")
}

pub fn houses(town: Town, curb: Curb) -> Text {
  town.side(curb).homes
    .map(home => {
      pose = town.pose(curb, home.along)
      (front, back) = (house_offset - 4.5, house_offset + 3.5 + F64(home.number % 3))
      line([
        near(pose, -5.0, front),
        near(pose, 5.0, front),
        near(pose, 5.0, back),
        near(pose, -5.0, back),
      ]) + "Z"
    })
    .join("")
}
