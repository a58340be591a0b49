// Where the truck went: a path through the town, and the place on it of each reading.
import ./geometry { Pose }
import ./shift { Reading, Time, longest_silence }
import ./town { Curb, Town }

// A reading, matched to the place that's `along` meters into the path's curb number `leg`.
pub data Fix { reading: Reading, leg: Size, along: F64 }

pub data Track { path: List<Curb>, fixes: List<Fix> }

pub fn Track.curb(self, fix: Fix) -> Curb { @path[fix.leg] }

pub fn Track.pose(self, town: Town, fix: Fix) -> Pose { town.pose(@curb(fix), fix.along) }

// Whether too long went by between two fixes to say what happened.
pub fn is_gap(from: Fix, to: Fix) -> Bool { to.reading.time - from.reading.time > longest_silence }

// The fixes on either side of a time.
pub fn Track.around(self, time: Time) -> (Fix, Fix)? {
  claim if result is some((before, after)) {
    before.reading.time <= time < after.reading.time and any i in 1..@fixes.size {
      identical(before, @fixes[i - 1]) and identical(after, @fixes[i])
    }
  }

  next = try @fixes.find_where(fix => fix.reading.time > time)
  if next == 0 { none } else { (@fixes[next - 1], @fixes[next]) }
}
