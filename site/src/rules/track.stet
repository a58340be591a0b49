// Where the truck went: a path through the town, and the place on it of each reading.
import ./geometry { Pose }
import ./shift { Reading, Time, longest_silence }
import ./town { Curb, Town }

// A reading, matched to the place that's `along` meters into the path's curb number `leg`.
pub data Fix { reading: Reading, leg: Size, along: F64 }

pub data Track { path: List<Curb>, fixes: List<Fix> }

pub fn Track.curb(self, fix: Fix) -> Curb { @path[fix.leg] }

pub fn Track.pose(self, town: Town, fix: Fix) -> Pose { town.pose(@curb(fix), fix.along) }

pub spec fn Track.is_in_order(self) -> Bool {
  every later in 0..@fixes.size {
    every earlier in 0..later { @fixes[earlier].reading.time <= @fixes[later].reading.time }
  }
}

// Whether too long went by between two fixes to say what happened.
pub fn is_gap(from: Fix, to: Fix) -> Bool { to.reading.time - from.reading.time > longest_silence }

// The fixes on either side of a time.
pub fn Track.around(self, time: Time) -> (Fix, Fix)? {
  claim if result is some((before, after)) {
    before.reading.time <= time < after.reading.time and any i in 1..@fixes.size {
      identical(before, @fixes[i - 1]) and identical(after, @fixes[i])
    }
  }

  next = try @fixes.find_where(fix => fix.reading.time > time)
  if next == 0 { none } else { (@fixes[next - 1], @fixes[next]) }
}

// Where the truck was at a time, which may fall between two seconds. It's none in a gap.
pub fn Track.pose_at(self, town: Town, time: F64) -> Pose? {
  if @fixes.last() is some(last) and time == F64(last.reading.time) { return @pose(town, last) }
  (before, after) = try @around(try Time.of(try time.floor().to_int()))
  if is_gap(before, after) { return none }

  // Distances are measured from the start of the earlier fix's curb.
  share = (time - F64(before.reading.time)) / F64(after.reading.time - before.reading.time)
  goal = @path[before.leg..after.leg].sum(curb => town.length(curb)) + after.along
  var along = before.along + (goal - before.along) * share, leg = before.leg
  while leg < after.leg and along > town.length(@path[leg]) {
    along -= town.length(@path[leg])
    leg += 1
  }

  town.pose(@path[leg], along)
}
