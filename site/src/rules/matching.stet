// Matches a wobbly trail to the streets. Each reading could be from any curb near it, and the
// Viterbi algorithm picks the sequence that best explains all of them together.
import json { Json }
import ./roads { Roads }
import ./shift { Reading, Shift, Time, longest_silence }
import ./town { Curb, Town }
import ./track { Fix, Track }

// A reading that's further than this from every street is ignored.
pub const search_meters = 45.0

// How far a reading is usually from the truck, and how much the distance between two readings
// usually differs from the distance driven.
const wobble_meters = 8.0
const slack_meters = 8.0

// Backing down a whole block has to cost more than the two U-turns that would really explain it.
const reversing_weight = 4.0

// Across a gap, a shorter way is only slightly more likely than a longer one.
const gap_slack_meters = 200.0

// The supervisor's word that the truck was on a block from one time to another.
pub data Pin { from: Time, to: Time, block: Size }
pub Pin is Json

pub fn Pin.covers(self, time: Time) -> Bool { @from <= time <= @to }

// A place that a reading may have come from.
data Candidate { reading: Reading, curb: Curb, along: F64, distance: F64 }

// The least cost of any sequence that ends at a candidate, and the one before it in that sequence.
data Score { cost: F64, previous: Size }

// Whether the fixes are the shift's own readings, in order of time. The first and the last stand
// for the truck at the depot, as the shift starts and ends.
pub spec fn is_from_shift(fixes: [Fix], shift: Shift) -> Bool {
  fixes.size >= 2
    and fixes[0].reading.time == shift.start
    and fixes[fixes.size - 1].reading.time == shift.end
    and (every i in 1..fixes.size - 1 { shift.has_logged(fixes[i].reading) })
    and (every later in 1..fixes.size - 1 {
      every earlier in 1..later { fixes[earlier].reading.time <= fixes[later].reading.time }
    })
}

// Whether the fixes go along the path from one end to the other, and never back to an earlier leg.
pub spec fn runs_along_path(track: Track) -> Bool {
  track.fixes.first()?.leg == 0
    and track.fixes[track.fixes.size - 1].leg == track.path.size - 1
    and every i in 1..track.fixes.size { track.fixes[i - 1].leg <= track.fixes[i].leg }
}

// The pin that's in force at a time. A later one wins, and one on a block that doesn't exist is
// ignored.
spec fn pin_at(town: Town, pins: [Pin], time: Time) -> Pin? {
  pins.last_where(pin => pin.from <= time <= pin.to and pin.block < town.blocks.size)
}

// A pinned reading belongs on its pin's block, and any other on a block within 45 meters of it.
pub spec fn may_be_on(town: Town, pins: [Pin], reading: Reading, block: Size) -> Bool {
  if pin_at(town, pins, reading.time) is some(pin) {
    block == pin.block
  } else {
    is_near(town, block, reading)
  }
}

// Whether a reading is pinned, or within 45 meters of a street.
pub spec fn is_usable(town: Town, pins: [Pin], reading: Reading) -> Bool {
  pin_at(town, pins, reading.time) is not none
    or any block in 0..town.blocks.size { is_near(town, block, reading) }
}

spec fn is_near(town: Town, block: Size, reading: Reading) -> Bool {
  block < town.blocks.size and town.blocks[block].forward.line.project(reading.at).distance <= 45.0
}

pub fn match_trail(roads: Roads, shift: Shift, pins: [Pin]) -> Track {
  claim roads.town.connects(result.path) and roads.town.is_round_trip(result.path)
  claim every fix in result.fixes { fix.leg < result.path.size }
  claim is_from_shift(result.fixes, shift) and runs_along_path(result)
  claim if shift.start <= shift.end { result.is_in_order() } else { result.fixes.size == 2 }
  claim every i in 1..result.fixes.size - 1 {
    may_be_on(roads.town, pins, result.fixes[i].reading, result.path[result.fixes[i].leg].block)
  }

  claim every reading in shift.tidy_readings() {
    if is_usable(roads.town, pins, reading) {
      result.fixes.any(fix => identical(fix.reading, reading))
    }
  }

  var path: List<Curb> = [roads.town.depot], fixes = List<Fix>()
  choices = likeliest(roads, candidates_by_reading(roads.town, shift, pins))
  prove choices[0].curb == roads.town.depot
  for at, chosen in choices {
    invariant fixes.size == at and every i, fix in fixes {
      identical(fix.reading, choices[i].reading) and path.get(fix.leg) == choices[i].curb
    }

    invariant if at == 0 {
      path == [roads.town.depot]
    } else {
      fixes[0].leg == 0 and fixes[at - 1].leg == path.size - 1
    }

    invariant every i in 1..at { fixes[i - 1].leg <= fixes[i].leg }

    if path.last() != chosen.curb { roads.drive(edit path, chosen.curb) }
    fixes.push(Fix { reading: chosen.reading, leg: path.size - 1, along: chosen.along })
  }

  Track { path, fixes }
}

// The first and the last are the depot, so a tracker that starts late or dies early leaves a gap.
fn candidates_by_reading(town: Town, shift: Shift, pins: [Pin]) -> List<List<Candidate>> {
  spec last = result.size - 1
  claim result.size >= 2
  claim every it in result[0] { it.curb == town.depot and it.reading.time == shift.start }
  claim every it in result[last] {
    it.curb == town.depot.opposite() and it.reading.time == shift.end
  }

  claim every i in 1..last { result[i].all(it => shift.has_logged(it.reading)) }
  claim every later in 1..last {
    every earlier in 1..later {
      result[earlier].all(a => result[later].all(b => a.reading.time <= b.reading.time))
    }
  }

  claim every i in 1..last {
    result[i].all(it => may_be_on(town, pins, it.reading, it.curb.block))
  }

  claim every reading in shift.tidy_readings() {
    if is_usable(town, pins, reading) {
      result.any(layer => layer.all(it => identical(it.reading, reading)))
    }
  }

  var layers: List<List<Candidate>> = [[parked(town, town.depot, 0.0, shift.start)]]
  readings = shift.tidy_readings()
  for at, reading in readings {
    invariant every i in 1..layers.size {
      every it in layers[i] {
        every later in at..readings.size { it.reading.time <= readings[later].time }
      }
    }

    invariant every done in readings[..at] {
      if is_usable(town, pins, done) {
        layers.any(layer => layer.all(it => identical(it.reading, done)))
      }
    }

    pin = pins.last_where(it => it.covers(reading.time) and it.block < town.blocks.size)
    near = candidates(town, reading, pin?.block)
    if not near.is_empty() { layers.push(near) }
  }

  layers.push([parked(town, town.depot.opposite(), town.length(town.depot), shift.end)])
  layers
}

fn parked(town: Town, curb: Curb, along: F64, time: Time) -> Candidate {
  reading = Reading { time, at: town.pose(curb, along).at, speed: 0 }
  Candidate { reading, curb, along, distance: 0.0 }
}

fn candidates(town: Town, reading: Reading, pinned_block: Size?) -> List<Candidate> {
  claim every it in result { identical(it.reading, reading) }
  claim every it in result {
    if pinned_block is some(pinned) {
      it.curb.block == pinned
    } else {
      is_near(town, it.curb.block, reading)
    }
  }

  claim if pinned_block is some(pinned) and pinned < town.blocks.size { not result.is_empty() }
  claim every block in 0..town.blocks.size {
    if pinned_block is none and is_near(town, block, reading) { not result.is_empty() }
  }

  var found = List<Candidate>()
  for index, block in town.blocks {
    line = block.forward.line
    nearest = line.project(reading.at)
    (along, distance) = (nearest.along, nearest.distance)
    is_possible = if pinned_block is some(pinned) {
      index == pinned
    } else {
      distance <= search_meters
    }

    if not is_possible { continue }
    curb = Curb { block: index, is_forward: true }
    found.push(Candidate { reading, curb, along, distance })
    found.push(Candidate { reading, curb: curb.opposite(), along: line.length - along, distance })
  }

  found
}

// Picks one candidate from each layer.
fn likeliest(roads: Roads, layers: [List<Candidate>]) -> List<Candidate> {
  claim result.size == layers.size
  claim every i in 0..layers.size { layers[i].any(it => identical(it, result[i])) }

  var scores: List<List<Score>> = [[Score { cost: 0.0, previous: 0 }]]
  for i in 1..layers.size {
    next = layers[i].map(to => best_score(roads, layers[i - 1], scores[i - 1], to))
    scores.push(next)
  }

  var chosen = List<Candidate>(), at: Size = 0
  for i in reverse 0..layers.size {
    chosen.push(layers[i][at])
    at = scores[i][at].previous
  }

  chosen.reversed()
}

fn best_score(roads: Roads, earlier: [Candidate], scores: [Score], to: Candidate) -> Score {
  var best = Score { cost: F64.infinity(), previous: 0 }
  for previous, from in earlier {
    cost = scores[previous].cost + step_cost(roads, from, to)
    if cost < best.cost { best = Score { cost, previous } }
  }

  Score { ..best, cost: best.cost + (to.distance / wobble_meters).powi(2) / 2.0 }
}

// Going backward along a curb counts as a negative distance. A little of that is just wobble, but
// much of it costs more than taking the opposite curb, and that's how the direction is found.
fn step_cost(roads: Roads, from: Candidate, to: Candidate) -> F64 {
  driven = if from.curb == to.curb {
    progress = to.along - from.along
    if progress < 0.0 { progress * reversing_weight } else { progress }
  } else {
    roads.town.length(from.curb) - from.along + roads.distance(from.curb, to.curb) + to.along
  }

  is_gap = to.reading.time - from.reading.time > longest_silence
  slack = if is_gap { gap_slack_meters } else { slack_meters }
  (driven - from.reading.at.distance_to(to.reading.at)).abs() / slack
}
