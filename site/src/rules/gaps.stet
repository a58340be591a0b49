// Finds the gaps in a track, and every curb that the truck could have been on during one.
import ./lifts { lift_seconds }
import ./roads { Roads }
import ./shift { Time }
import ./town { Curb }
import ./track { Fix, Track, is_gap }

// The best that a truck can average on these streets, in meters a second.
const top_speed = 9.0

// If the signal goes or returns this near a junction, the truck may have used any street there,
// whichever one the reading was matched to.
const corner_meters = 25.0

pub data Gap { from: Fix, to: Fix, lifts: Size, reach: List<Curb> }

pub fn Gap.seconds(self) -> Int { @to.reading.time - @from.reading.time }

// Whether the matched path runs along a curb during a silence of over 20 seconds.
pub spec fn is_driven_unseen(track: Track, curb: Curb) -> Bool {
  any i in 1..track.fixes.size { is_bridged(track, track.fixes[i - 1], track.fixes[i], curb) }
}

spec fn is_bridged(track: Track, from: Fix, to: Fix, curb: Curb) -> Bool {
  to.reading.time - from.reading.time > 20
    and any leg in from.leg..=to.leg { track.path.get(leg) == curb }
}

// Whether one fix comes straight after another, and over 20 seconds later.
pub spec fn is_silence(track: Track, from: Fix, to: Fix) -> Bool {
  to.reading.time - from.reading.time > 20 and any i in 1..track.fixes.size {
    identical(from, track.fixes[i - 1]) and identical(to, track.fixes[i])
  }
}

pub fn find(roads: Roads, track: Track, lifts: [Time]) -> List<Gap> {
  claim every gap in result { is_silence(track, gap.from, gap.to) }
  claim every curb: Curb {
    if is_driven_unseen(track, curb) { result.any(gap => gap.reach.has(curb)) }
  }

  var gaps = List<Gap>()
  for i in 1..track.fixes.size {
    (from, to) = (track.fixes[i - 1], track.fixes[i])
    if is_gap(from, to) { gaps.push(between(roads, track, from, to, lifts)) }
  }

  gaps
}

// The matched path takes the shortest way across a gap, but the truck may not have. So the gap also
// reaches every curb that there was time for, once the lifts have taken their share.
fn between(roads: Roads, track: Track, from: Fix, to: Fix, lift_times: [Time]) -> Gap {
  claim identical(result.from, from) and identical(result.to, to)
  claim every leg in from.leg..=to.leg { result.reach.has(track.path[leg]) }

  lifts = lift_times.filter(time => from.reading.time <= time < to.reading.time)
  range = top_speed * F64(to.reading.time - from.reading.time - seconds_lifting(lifts))
  bridge = track.path[from.leg..to.leg + 1]
  detours = roads.town.curbs().filter(curb => {
    not bridge.has(curb) and meters_by_way_of(roads, track, from, curb, to) <= range
  })

  Gap { from, to, lifts: lifts.size, reach: bridge + detours }
}

// Lifts that come faster than the arm can work may be jolts, which don't slow the truck at all.
fn seconds_lifting(lifts: [Time]) -> Int {
  lift_seconds * lifts.count(time => lifts.count(other => (other - time).abs() < lift_seconds) == 1)
}

fn meters_by_way_of(roads: Roads, track: Track, from: Fix, curb: Curb, to: Fix) -> F64 {
  there = meters_from(roads, track.curb(from), from.along, curb)
  there + roads.town.length(curb) + meters_to(roads, curb, track.curb(to), to.along)
}

// From a place on one curb to the start of another.
fn meters_from(roads: Roads, first: Curb, along: F64, curb: Curb) -> F64 {
  onward = roads.town.length(first) - along + roads.distance(first, curb)
  if along > corner_meters { onward } else { min(onward, roads.distance(first.opposite(), curb)) }
}

// From the end of one curb to a place on another.
fn meters_to(roads: Roads, curb: Curb, last: Curb, along: F64) -> F64 {
  onward = roads.distance(curb, last) + along
  is_at_corner = roads.town.length(last) - along <= corner_meters
  if is_at_corner { min(onward, roads.distance(curb, last.opposite())) } else { onward }
}
