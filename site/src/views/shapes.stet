// SVG path data for the things on the map. Many small shapes share a path, so that a day's twelve
// hundred readings are one element.
import ../rules/geometry { Point, Pose }
import ../rules/town { Curb, Town }
import ../rules/track { Fix, Track }

// How far to the right of a street's center line things are drawn, in meters.
pub const lane_offset = 3.5
pub const curb_offset = 11.0
pub const house_offset = 22.0

// A path cuts each corner by this much, so that its turns don't overshoot.
const corner_cut = 7.0

fn pair(point: Point) -> Text { "{point.x.to_fixed(1)} {point.y.to_fixed(1)}" }

pub fn line(points: [Point]) -> Text {
  if points.is_empty() { "" } else { "M" + points.map(pair).join("L") }
}

// Each is a line with no length, which a round cap turns into a dot.
pub fn dots(points: [Point]) -> Text { points.map(point => "M{pair(point)}h0").join("") }

pub fn crosses(points: [Point]) -> Text {
  points.map(point => "M{pair(point)}m-3 -3l6 6m0 -6l-6 6").join("")
}

// Points beside a curb, from one distance along it to another.
fn beside(town: Town, curb: Curb, offset: F64, from: F64, to: F64) -> List<Point> {
  pieces = town.side(curb).line.points.size - 1
  List.filled_by(
    pieces + 1,
    i => town.pose(curb, from + (to - from) * F64(i) / F64(pieces)).beside(offset),
  )
}

pub fn strip(town: Town, curb: Curb, offset: F64 = curb_offset) -> Text {
  line(beside(town, curb, offset, 17.0, town.length(curb) - 17.0))
}

pub fn center(town: Town, block: Size) -> Text { line(town.blocks[block].forward.line.points) }

// A path keeps to the right, so a street that's driven both ways shows two lines.
// It begins `from` meters into its first curb, and ends `to` meters into its last.
pub fn lane(town: Town, path: [Curb], from: F64 = 0.0, to: F64 = F64.infinity()) -> Text {
  var points = List<Point>()
  for i, curb in path {
    (first, last) = (corner_cut, town.length(curb) - corner_cut)
    start = if i == 0 { from.clamp(first, last) } else { first }
    end = if i == path.size - 1 { to.clamp(first, last) } else { last }
    points.append(beside(town, curb, lane_offset, start, end))
  }

  line(points)
}

pub fn lane_between(town: Town, track: Track, from: Fix, to: Fix) -> Text {
  lane(town, track.path[from.leg..to.leg + 1], from: from.along, to: to.along)
}

// A line from each reading to its place on the path.
pub fn threads(town: Town, track: Track, fixes: [Fix]) -> Text {
  fixes.map(fix => line([fix.reading.at, track.pose(town, fix).beside(lane_offset)])).join("")
}

// The point that's `ahead` of a pose and `right` of it.
fn near(pose: Pose, ahead: F64, right: F64) -> Point {
  pose.beside(right).plus(pose.heading.times(ahead))
}

// A chevron on each curb of a path, to show which way it goes.
pub fn arrows(town: Town, path: [Curb]) -> Text {
  path
    .map(curb => {
      pose = town.pose(curb, town.length(curb) * 0.25)
      line([
        near(pose, -3.5, lane_offset - 3.0),
        near(pose, 0.5, lane_offset),
        near(pose, -3.5, lane_offset + 3.0),
      ])
    })
    .join("")
}

pub fn houses(town: Town, curb: Curb) -> Text {
  town.side(curb).homes
    .map(home => {
      pose = town.pose(curb, home.along)
      (front, back) = (house_offset - 4.5, house_offset + 3.5 + F64(home.number % 3))
      line([
        near(pose, -5.0, front),
        near(pose, 5.0, front),
        near(pose, 5.0, back),
        near(pose, -5.0, back),
      ]) + "Z"
    })
    .join("")
}
