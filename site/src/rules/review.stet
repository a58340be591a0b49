// The whole review of a day, from its record and the supervisor's notes to the return trip. The
// page shows what `review` returns, so the claims here are the rules that it keeps.
import ./calls { Call }
import ./errands { Errand, has_promise, is_promised }
import ./gaps { Gap, is_driven_unseen, is_silence }
import ./lifts { Lift, is_too_soon, is_working }
import ./matching { Pin, is_from_shift, is_usable, may_be_on, runs_along_path }
import ./notes { Closure, Notes }
import ./roads { Roads }
import ./shift { Shift }
import ./town { Address, Curb, Town }
import ./track { Track }
import ./trip { Trip }
import ./verdicts { Finding, Outcome, Verdict }

part review_comparisons

pub data Review {
  track: Track,
  lifts: List<Lift>,
  gaps: List<Gap>,
  verdicts: List<Verdict>,
  errands: List<Errand>,
  return_trip: Trip,
}

pub fn Review.verdict(self, curb: Curb) -> Verdict? { @verdicts.first_where(it => it.curb == curb) }

// The work at a curb, if it's on the return list.
pub fn Review.errand(self, curb: Curb) -> Errand? { @errands.first_where(it => it.curb == curb) }

// Whether no open way leads to a curb, whatever its status.
pub fn Review.is_out_of_reach(self, curb: Curb) -> Bool { not @return_trip.in_reach.has(curb) }

spec fn is_marked(notes: Notes, curb: Curb, outcome: Outcome) -> Bool {
  notes.findings.any(finding => finding.curb == curb and finding.outcome == outcome)
}

// Whether the shift logged a reading of 0 km/h that was matched to this curb.
spec fn was_seen_standing(track: Track, shift: Shift, curb: Curb) -> Bool {
  any fix in track.fixes {
    shift.has_logged(fix.reading) and fix.reading.speed == 0 and track.path.get(fix.leg) == curb
  }
}

spec fn is_listed(trip: Trip, curb: Curb) -> Bool { trip.stops.has(curb) or trip.waiting.has(curb) }

// The verdicts, as they follow from the record, the pins and the findings alone.
spec fn judged_by(
  roads: Roads,
  planned: [Curb],
  shift: Shift,
  pins: [Pin],
  findings: [Finding],
) -> [Verdict] {
  track = matching.match_trail(roads, shift, pins)
  (placed, found) = (lifts.place_all(track, shift.lifts), gaps.find(roads, track, shift.lifts))
  verdicts.judge_all(roads.town, planned, track, placed, found, findings)
}

spec fn is_open_way(town: Town, notes: Notes, way: [Curb]) -> Bool {
  town.is_way_out(way, []) and every curb in way {
    curb.block == town.depot.block or not notes.closures.any(it => it.block == curb.block)
  }
}

pub fn review(roads: Roads, planned: [Curb], shift: Shift, notes: Notes) -> Review {
  spec town = roads.town

  // The matched path follows connected streets, from the depot and back.
  claim town.connects(result.track.path) and town.is_round_trip(result.track.path)

  // Its fixes are the shift's readings, with their own times and speeds.
  claim is_from_shift(result.track.fixes, shift) and runs_along_path(result.track)

  // A pinned reading lands on its pin's block, and any other near where it was taken.
  claim every i in 1..result.track.fixes.size - 1 {
    fix = result.track.fixes[i]
    result.track.path.get(fix.leg) is some(curb)
      and may_be_on(town, notes.pins, fix.reading, curb.block)
  }

  // Once the strays are dealt with, no reading that could be matched is left out.
  claim every reading in shift.tidy_readings() {
    if is_usable(town, notes.pins, reading) {
      result.track.fixes.any(fix => identical(fix.reading, reading))
    }
  }

  // Every planned curb has exactly one status, and no other curb has any.
  claim every curb: Curb {
    result.verdicts.count(it => it.curb == curb) == if planned.has(curb) { 1 } else { 0 }
  }

  // Calls and decisions change no curb's status.
  claim result.verdicts == judged_by(roads, planned, shift, notes.pins, notes.findings)

  // The review's lifts are the shift's, one for one, and a curb only gets those that were its own.
  claim result.lifts.map(lift => lift.time) == shift.lifts
  claim every lift in result.lifts {
    if lift.place is :at(curb) { is_working(result.track, curb, lift.time) }
  }

  // No more lifts are credited than the arm had time to make.
  claim every later in 0..result.lifts.size {
    every earlier in 0..later {
      (one, other) = (result.lifts[earlier], result.lifts[later])
      if one.place is :at(_) and other.place is :at(_) { (one.time - other.time).abs() >= 9 }
    }
  }

  // A lift that the readings bear out is never thrown away, unless it's too soon after another.
  claim every i, lift in result.lifts {
    every curb: Curb {
      if is_working(result.track, curb, lift.time) {
        lift.place is :at(_) or is_too_soon(result.track, shift.lifts, i)
      }
    }
  }

  // Driving past is never service. A collected curb had a lift while the truck was standing at
  // it, unless the record has a gap there and the supervisor vouches for it.
  claim every verdict in result.verdicts {
    if verdict.status == :collected {
      (any time in shift.lifts { is_working(result.track, verdict.curb, time) })
        or (result.gaps.any(gap => gap.reach.has(verdict.curb))
          and is_marked(notes, verdict.curb, :collected))
    }
  }

  // Whatever its arm logs, a truck that was never seen standing at a curb hasn't collected it.
  claim every verdict in result.verdicts {
    if verdict.status == :collected and not was_seen_standing(result.track, shift, verdict.curb) {
      result.gaps.any(gap => gap.reach.has(verdict.curb))
        and is_marked(notes, verdict.curb, :collected)
    }
  }

  // A finding that's followed is the supervisor's own, on that curb. Her word that it was collected
  // is taken if it had a lift or is in a gap.
  claim every verdict in result.verdicts {
    if verdict.finding is some(finding) {
      notes.findings.has(finding) and finding.curb == verdict.curb
    }
  }

  claim every verdict in result.verdicts {
    is_credible = result.lifts.count(lift => lift.place == :at(verdict.curb)) > 0
      or result.gaps.any(gap => gap.reach.has(verdict.curb))
    if is_credible and notes.finding(verdict.curb)?.outcome == :collected {
      verdict.status == :collected
    }
  }

  // Without a finding, a curb is collected just when two in three of its bins were lifted there,
  // and it's never called missed if the path runs along it.
  claim every verdict in result.verdicts {
    if verdict.finding is none {
      lifted = result.lifts.count(lift => lift.place == :at(verdict.curb))
      (verdict.status == :collected) == (lifted > 0 and 3 * lifted >= 2 * town.bins(verdict.curb))
        and (verdict.status != :missed or not result.track.path.has(verdict.curb))
    }
  }

  // However the lifts are placed, it takes the supervisor's word to call a curb collected when the
  // arm's own log has too few of them there.
  claim every verdict in result.verdicts {
    if verdict.status == :collected and not is_marked(notes, verdict.curb, :collected) {
      logged = shift.lifts.count(time => is_working(result.track, verdict.curb, time))
      3 * logged >= 2 * town.bins(verdict.curb)
    }
  }

  // A curb in a gap is unknown, unless its lifts were seen or the supervisor has made a finding.
  claim every verdict in result.verdicts {
    if is_driven_unseen(result.track, verdict.curb)
        or result.gaps.any(gap => gap.reach.has(verdict.curb)) {
      verdict.status == :unknown
        or (verdict.status == :collected
          and 3 * verdict.evidence.lifts >= 2 * town.bins(verdict.curb))
        or notes.findings.any(finding => finding.curb == verdict.curb)
    }
  }

  // No other curb is unknown, and no gap is made up.
  claim every verdict in result.verdicts {
    if verdict.status == :unknown { result.gaps.any(gap => gap.reach.has(verdict.curb)) }
  }

  claim every gap in result.gaps { is_silence(result.track, gap.from, gap.to) }

  // A passed curb was driven in its own direction, which has it on the side of the truck's arm.
  claim every verdict in result.verdicts {
    if verdict.status == :passed { result.track.path.has(verdict.curb) }
  }

  // Every miss is on the return list with all its bins. A collected curb is there only for a
  // promise.
  claim every verdict in result.verdicts {
    is_owed = match verdict.status {
      :missed | :passed => true
      :unknown => notes.revisits_unknown
      :collected => false
    }

    is_listed(result.return_trip, verdict.curb)
        == (is_owed or has_promise(town, notes, verdict.curb))
      and if result.errand(verdict.curb) is some(errand) {
        errand.bins(town) == if is_owed { town.bins(verdict.curb) } else { errand.promised.size }
      }
  }

  // Every promised bin is on the return list exactly once: its curb is there once, and gives its
  // address once. No other address is given.
  claim every address: Address {
    listed = result.return_trip.stops + result.return_trip.waiting
    given = result.errand(address.curb)?.promised.count(it => it == address) else 0
    if is_promised(town, notes, address) {
      listed.count(it => it == address.curb) == 1 and given == 1
    } else {
      given == 0
    }
  }

  // Each curb on the list has its errand, whose promises are on that curb and in driving order.
  claim every curb: Curb {
    is_listed(result.return_trip, curb) == (result.errand(curb) is not none)
  }

  claim every errand in result.errands { errand.has_its_promises(town, notes) }

  // A planned curb is missed if the supervisor says that it wasn't collected, whatever the record
  // shows.
  claim every verdict in result.verdicts {
    if notes.finding(verdict.curb)?.outcome == :not_collected { verdict.status == :missed }
  }

  // The return trip follows connected streets from the depot and back, drives along each stop, and
  // keeps out of closures. Trip's own claim adds that it takes the stops in the order of the list.
  claim town.connects(result.return_trip.path) and town.is_round_trip(result.return_trip.path)
  claim every stop in result.return_trip.stops { result.return_trip.path.has(stop) }
  claim every curb in result.return_trip.path {
    curb.block == town.depot.block or not notes.closures.any(it => it.block == curb.block)
  }

  // A curb on the list is a stop, and isn't left waiting, if any open way leads to it.
  claim every way: List<Curb> {
    if is_open_way(town, notes, way) { not result.return_trip.waiting.has(way[way.size - 1]) }
  }

  // What's in reach follows from the closures alone.
  claim result.return_trip.in_reach == left_open(town, notes.closures).within_reach()

  track = matching.match_trail(roads, shift, notes.pins)
  placed = lifts.place_all(track, shift.lifts)
  found = gaps.find(roads, track, shift.lifts)
  judged = verdicts.judge_all(roads.town, planned, track, placed, found, notes.findings)
  listed = errands.list(roads.town, judged, notes)
  return_trip = plan_return(roads.town, listed, notes)
  Review { track, lifts: placed, gaps: found, verdicts: judged, errands: listed, return_trip }
}

fn plan_return(town: Town, listed: [Errand], notes: Notes) -> Trip {
  claim result.in_reach == left_open(town, notes.closures).within_reach()
  claim every curb: Curb {
    (result.stops + result.waiting).count(it => it == curb) == listed.count(it => it.curb == curb)
  }

  claim every curb: Curb { is_listed(result, curb) == listed.any(it => it.curb == curb) }
  claim town.connects(result.path) and every stop in result.stops { result.path.has(stop) }
  claim town.is_round_trip(result.path)
  claim every curb in result.path {
    curb.block == town.depot.block or not notes.closures.any(it => it.block == curb.block)
  }

  claim every way: List<Curb> {
    if is_open_way(town, notes, way) { not result.waiting.has(way[way.size - 1]) }
  }

  trip.plan(left_open(town, notes.closures), listed.map(it => it.curb))
}

// The depot's own drive is always open, or no trip could start.
fn left_open(town: Town, closures: [Closure]) -> Roads {
  Roads(town, closed: closures.map(it => it.block).filter(block => block != town.depot.block))
}
