// The whole review of a day. It matches the trail to the streets, places the lifts, finds the gaps,
// judges each curb, lists what's still to do, and plans the trip back.
//
// The page shows what `review` returns, so its claims are the rules that the page keeps. Each is
// named here, and spelled out in review_claims.stet in the same order. The rules on "Emptied after
// all" and on a call that's out of reach are in review_comparisons.stet.
import ./calls { Call }
import ./errands { Errand, has_promise, is_promised }
import ./gaps { Gap, is_driven_unseen, is_silence }
import ./lifts { Lift, is_too_soon, is_working }
import ./matching { is_from_shift, is_usable, may_be_on, runs_along_path }
import ./notes { Closure, Notes }
import ./roads { Roads }
import ./shift { Shift }
import ./town { Address, Curb, Town }
import ./track { Track }
import ./trip { Trip }
import ./verdicts { Verdict }

part review_claims, review_comparisons

pub data Review {
  track: Track,
  lifts: List<Lift>,
  gaps: List<Gap>,
  verdicts: List<Verdict>,
  errands: List<Errand>,
  return_trip: Trip,
}

pub fn Review.verdict(self, curb: Curb) -> Verdict? { @verdicts.first_where(it => it.curb == curb) }

// The work at a curb, if it's on the return list.
pub fn Review.errand(self, curb: Curb) -> Errand? { @errands.first_where(it => it.curb == curb) }

// Whether no open way leads to a curb, whatever its status.
pub fn Review.is_out_of_reach(self, curb: Curb) -> Bool { not @return_trip.in_reach.has(curb) }

pub fn review(roads: Roads, planned: [Curb], shift: Shift, notes: Notes) -> Review {
  spec town = roads.town

  // The path
  claim result.path_is_a_connected_round_trip(town)
  claim result.fixes_are_the_shifts_readings(shift)
  claim result.readings_land_nearby_or_on_their_pins(town, notes)
  claim result.no_usable_reading_is_left_out(town, shift, notes)

  // The lifts
  claim result.no_lift_is_made_up_or_dropped(shift)
  claim result.credited_lifts_were_made_standing()
  claim result.credited_lifts_are_9_seconds_apart()
  claim result.standing_lifts_are_credited_unless_too_soon(shift)

  // The statuses
  claim result.every_planned_curb_has_one_status(planned)
  claim result.calls_change_no_status(roads, planned, shift, notes)
  claim result.lifts_earn_the_status(town)
  claim result.too_few_logged_lifts_need_her_word(town, shift, notes)
  claim result.driving_past_is_never_service(shift, notes)
  claim result.never_standing_is_never_service(shift, notes)
  claim result.passed_curbs_were_driven_their_way()

  // The gaps
  claim result.curbs_in_gaps_are_unknown(town, notes)
  claim result.only_curbs_in_gaps_are_unknown()
  claim result.no_gap_is_made_up()

  // Her findings
  claim result.followed_findings_are_hers(notes)
  claim result.credible_findings_of_collected_are_followed(notes)
  claim result.findings_of_not_collected_are_followed(notes)

  // The return list
  claim result.every_miss_is_listed_with_all_its_bins(town, notes)
  claim result.every_promised_bin_is_listed_once(town, notes)
  claim result.just_the_listed_curbs_have_errands()
  claim result.errands_give_their_promises_in_order(town, notes)

  // The return trip
  claim result.trip_is_a_connected_round_trip(town)
  claim result.trip_drives_along_every_stop()
  claim result.trip_keeps_out_of_closures(town, notes)
  claim result.no_curb_with_an_open_way_waits(town, notes)
  claim result.reach_follows_from_the_closures(town, notes)

  track = matching.match_trail(roads, shift, notes.pins)
  placed = lifts.place_all(track, shift.lifts)
  found = gaps.find(roads, track, shift.lifts)
  judged = verdicts.judge_all(roads.town, planned, track, placed, found, notes.findings)
  listed = errands.list(roads.town, judged, notes)
  return_trip = plan_return(roads.town, listed, notes)
  Review { track, lifts: placed, gaps: found, verdicts: judged, errands: listed, return_trip }
}

fn plan_return(town: Town, listed: [Errand], notes: Notes) -> Trip {
  claim result.in_reach == left_open(town, notes.closures).within_reach()
  claim every curb: Curb {
    (result.stops + result.waiting).count(it => it == curb) == listed.count(it => it.curb == curb)
  }

  claim every curb: Curb { is_listed(result, curb) == listed.any(it => it.curb == curb) }
  claim town.connects(result.path) and every stop in result.stops { result.path.has(stop) }
  claim town.is_round_trip(result.path)
  claim every curb in result.path { is_open(town, notes, curb.block) }
  claim every way: List<Curb> {
    if is_open_way(town, notes, way) { not result.waiting.has(way[way.size - 1]) }
  }

  trip.plan(left_open(town, notes.closures), listed.map(it => it.curb))
}

// The depot's own drive is always open, or no trip could start.
fn left_open(town: Town, closures: [Closure]) -> Roads {
  Roads(town, closed: closures.map(it => it.block).filter(block => block != town.depot.block))
}
