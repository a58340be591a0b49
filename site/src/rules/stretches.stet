// Looks at the matched path a leg at a time, to find the stretches that deserve a second look.
import ./lifts { Lift }
import ./matching { Pin, search_meters }
import ./shift { Reading, Time }
import ./town { Curb, Town }
import ./track { Track }
import ./verdicts { Verdict }

// Readings that average more than this from their street don't fit it well.
const drift_meters = 10.0

// Fewer readings than this say too little about which street they're from.
const least_readings = 6

// One run along one curb, and the readings that were matched to it. For each of its lifts,
// `lifted_at` has the time of the reading that placed it here.
pub data Stretch { curb: Curb, readings: List<Reading>, lifted_at: List<Time> }
  where not readings.is_empty()

pub fn Stretch.lifts(self) -> Size { @lifted_at.size }

pub fn Stretch.from(self) -> Time { @readings[0].time }

pub fn Stretch.to(self) -> Time { @readings[@readings.size - 1].time }

pub fn Stretch.covers(self, time: Time) -> Bool { @from() <= time <= @to() }

// In km/h, counting the time spent standing still.
pub fn Stretch.average_speed(self) -> Int {
  (F64(@readings.sum(it => it.speed)) / F64(@readings.size)).round().to_int_clamped()
}

// How far the readings are from a block, on average.
pub fn Stretch.meters_from(self, town: Town, block: Size) -> F64 {
  average_meters(@readings, town, block)
}

fn average_meters(readings: [Reading], town: Town, block: Size) -> F64 {
  line = town.blocks[block].forward.line
  readings.sum(it => line.project(it.at).distance) / F64(readings.size)
}

// The blocks that the readings could be moved to, with the nearest first.
pub fn Stretch.other_blocks(self, town: Town) -> List<Size> {
  blocks = List.filled_by(town.blocks.size, block => Size(block))
  blocks
    .filter(block => block != @curb.block and @meters_from(town, block) <= search_meters)
    .sorted_by(block => @meters_from(town, block))
}

pub fn Stretch.pin_to(self, block: Size) -> Pin { Pin { from: @from(), to: @to(), block } }

// The pin that holds this stretch, or a part of it, where it is.
pub fn Stretch.pin(self, pins: [Pin]) -> Pin? {
  pins.last_where(pin => pin.block == @curb.block and @readings.any(it => pin.covers(it.time)))
}

// A stretch is doubtful if its readings are far from its street, or it has lifts but no homes. A
// pin settles only the part that it covers.
pub fn Stretch.is_doubtful(self, town: Town, pins: [Pin]) -> Bool {
  loose =
    @readings.filter(it => not pins.any(pin => pin.block == @curb.block and pin.covers(it.time)))
  is_adrift =
    loose.size >= least_readings and average_meters(loose, town, @curb.block) > drift_meters
  has_loose_lift = loose.any(it => @lifted_at.has(it.time))
  is_adrift or (has_loose_lift and town.bins(@curb) == 0)
}

// The first doubtful stretch whose lifts may really have been on a curb's block. If there is one,
// the curb says "Check first". A curb that's collected, or has her finding, needs no explaining.
pub fn that_may_explain(town: Town, doubtful: [Stretch], verdict: Verdict) -> Stretch? {
  if verdict.status == :collected or verdict.finding is not none { return none }
  doubtful.first_where(it => it.lifts() > 0 and it.other_blocks(town).has(verdict.curb.block))
}

// A leg that has no readings, as in a gap, has no stretch.
pub fn of(track: Track, lifts: [Lift]) -> List<Stretch> {
  var stretches = List<Stretch>()
  for leg, curb in track.path {
    readings = track.fixes.filter(fix => fix.leg == leg).map(fix => fix.reading)
    credited = lifts.filter(lift => lift.place is :at(_) and lift.fix?.leg == leg)
    lifted_at = credited.filter_map(lift => lift.fix?.reading.time)
    if not readings.is_empty() { stretches.push(Stretch { curb, readings, lifted_at }) }
  }

  stretches
}
