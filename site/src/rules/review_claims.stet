// What each of `review`'s claims means, in the order that it makes them. These check the code, so
// they stay apart from it even where they look alike.
part of review

// The path

// The matched path follows connected streets, from the depot and back.
spec fn Review.path_is_a_connected_round_trip(self, town: Town) -> Bool {
  town.connects(@track.path) and town.is_round_trip(@track.path)
}

// Its fixes are the shift's readings, with their own times and speeds.
spec fn Review.fixes_are_the_shifts_readings(self, shift: Shift) -> Bool {
  is_from_shift(@track.fixes, shift) and runs_along_path(@track)
}

// A pinned reading lands on its pin's block, and any other near where it was taken.
spec fn Review.readings_land_nearby_or_on_their_pins(self, town: Town, notes: Notes) -> Bool {
  every i in 1..@track.fixes.size - 1 {
    fix = @track.fixes[i]
    @track.path.get(fix.leg) is some(curb) and may_be_on(town, notes.pins, fix.reading, curb.block)
  }
}

// Once the strays are dealt with, every reading that could be matched is.
spec fn Review.no_usable_reading_is_left_out(self, town: Town, shift: Shift, notes: Notes) -> Bool {
  every reading in shift.tidy_readings() {
    if is_usable(town, notes.pins, reading) {
      @track.fixes.any(fix => identical(fix.reading, reading))
    }
  }
}

// The lifts

// The review's lifts are the shift's, one for one.
spec fn Review.no_lift_is_made_up_or_dropped(self, shift: Shift) -> Bool {
  @lifts.map(lift => lift.time) == shift.lifts
}

// A curb only gets the lifts that were logged while the truck stood at it.
spec fn Review.credited_lifts_were_made_standing(self) -> Bool {
  every lift in @lifts {
    if lift.place is :at(curb) { is_working(@track, curb, lift.time) }
  }
}

// No more lifts are credited than the arm had time to make.
spec fn Review.credited_lifts_are_9_seconds_apart(self) -> Bool {
  every later in 0..@lifts.size {
    every earlier in 0..later {
      (one, other) = (@lifts[earlier], @lifts[later])
      if one.place is :at(_) and other.place is :at(_) { (one.time - other.time).abs() >= 9 }
    }
  }
}

// A lift that the readings bear out is never thrown away, unless it's too soon after another.
spec fn Review.standing_lifts_are_credited_unless_too_soon(self, shift: Shift) -> Bool {
  every i, lift in @lifts {
    every curb: Curb {
      if is_working(@track, curb, lift.time) {
        lift.place is :at(_) or is_too_soon(@track, shift.lifts, i)
      }
    }
  }
}

// The statuses

// Every planned curb has exactly one status, and no other curb has any.
spec fn Review.every_planned_curb_has_one_status(self, planned: [Curb]) -> Bool {
  every curb: Curb {
    @verdicts.count(it => it.curb == curb) == if planned.has(curb) { 1 } else { 0 }
  }
}

// The verdicts follow from the record, the pins and the findings alone.
spec fn Review.calls_change_no_status(
  self,
  roads: Roads,
  planned: [Curb],
  shift: Shift,
  notes: Notes,
) -> Bool {
  track = matching.match_trail(roads, shift, notes.pins)
  (placed, found) = (lifts.place_all(track, shift.lifts), gaps.find(roads, track, shift.lifts))
  @verdicts == verdicts.judge_all(roads.town, planned, track, placed, found, notes.findings)
}

// Without a finding, a curb is collected just when two in three of its bins were lifted there, and
// it's never called missed if the path runs along it.
spec fn Review.lifts_earn_the_status(self, town: Town) -> Bool {
  every verdict in @verdicts {
    if verdict.finding is none {
      lifted = @credited_lifts(verdict.curb)
      (verdict.status == :collected) == (lifted > 0 and 3 * lifted >= 2 * town.bins(verdict.curb))
        and (verdict.status != :missed or not @track.path.has(verdict.curb))
    }
  }
}

// However the lifts are placed, it takes the supervisor's word to call a curb collected when the
// arm's own log has too few of them there.
spec fn Review.too_few_logged_lifts_need_her_word(
  self,
  town: Town,
  shift: Shift,
  notes: Notes,
) -> Bool {
  every verdict in @verdicts {
    if verdict.status == :collected and not is_marked_collected(notes, verdict.curb) {
      logged = shift.lifts.count(time => is_working(@track, verdict.curb, time))
      3 * logged >= 2 * town.bins(verdict.curb)
    }
  }
}

// A collected curb had a lift while the truck was standing at it, unless the record has a gap there
// and the supervisor vouches for it.
spec fn Review.driving_past_is_never_service(self, shift: Shift, notes: Notes) -> Bool {
  every verdict in @verdicts {
    if verdict.status == :collected {
      (any time in shift.lifts { is_working(@track, verdict.curb, time) })
        or (@is_in_gap(verdict.curb) and is_marked_collected(notes, verdict.curb))
    }
  }
}

// Whatever its arm logs, a truck that was never seen standing at a curb hasn't collected it, with
// the same exception.
spec fn Review.never_standing_is_never_service(self, shift: Shift, notes: Notes) -> Bool {
  every verdict in @verdicts {
    if verdict.status == :collected and not was_seen_standing(@track, shift, verdict.curb) {
      @is_in_gap(verdict.curb) and is_marked_collected(notes, verdict.curb)
    }
  }
}

// A curb's own direction is the one that has it on the side of the truck's arm.
spec fn Review.passed_curbs_were_driven_their_way(self) -> Bool {
  every verdict in @verdicts {
    if verdict.status == :passed { @track.path.has(verdict.curb) }
  }
}

// The gaps

// A curb in a gap is unknown, unless its lifts were seen or the supervisor has made a finding.
spec fn Review.curbs_in_gaps_are_unknown(self, town: Town, notes: Notes) -> Bool {
  every verdict in @verdicts {
    if is_driven_unseen(@track, verdict.curb) or @is_in_gap(verdict.curb) {
      verdict.status == :unknown
        or (verdict.status == :collected
          and 3 * verdict.evidence.lifts >= 2 * town.bins(verdict.curb))
        or notes.findings.any(finding => finding.curb == verdict.curb)
    }
  }
}

spec fn Review.only_curbs_in_gaps_are_unknown(self) -> Bool {
  every verdict in @verdicts {
    if verdict.status == :unknown { @is_in_gap(verdict.curb) }
  }
}

spec fn Review.no_gap_is_made_up(self) -> Bool {
  every gap in @gaps { is_silence(@track, gap.from, gap.to) }
}

// Her findings

// A finding that's followed is the supervisor's own, on that curb.
spec fn Review.followed_findings_are_hers(self, notes: Notes) -> Bool {
  every verdict in @verdicts {
    if verdict.finding is some(finding) {
      notes.findings.has(finding) and finding.curb == verdict.curb
    }
  }
}

// Her word that a curb was collected is taken if it had a lift or is in a gap.
spec fn Review.credible_findings_of_collected_are_followed(self, notes: Notes) -> Bool {
  every verdict in @verdicts {
    is_credible = @credited_lifts(verdict.curb) > 0 or @is_in_gap(verdict.curb)
    if is_credible and notes.finding(verdict.curb)?.outcome == :collected {
      verdict.status == :collected
    }
  }
}

// A planned curb is missed if she says that it wasn't collected, whatever the record shows.
spec fn Review.findings_of_not_collected_are_followed(self, notes: Notes) -> Bool {
  every verdict in @verdicts {
    if notes.finding(verdict.curb)?.outcome == :not_collected { verdict.status == :missed }
  }
}

// The return list

// An unknown curb is listed as a miss is, if she asks. Any other is there just for promised bins.
spec fn Review.every_miss_is_listed_with_all_its_bins(self, town: Town, notes: Notes) -> Bool {
  every verdict in @verdicts {
    is_owed = match verdict.status {
      :missed | :passed => true
      :unknown => notes.revisits_unknown
      :collected => false
    }

    is_listed(@return_trip, verdict.curb) == (is_owed or has_promise(town, notes, verdict.curb))
      and if @errand(verdict.curb) is some(errand) {
        errand.bins(town) == if is_owed { town.bins(verdict.curb) } else { errand.promised.size }
      }
  }
}

// A promised bin's curb is on the list once, and gives its address once. No other address is given.
spec fn Review.every_promised_bin_is_listed_once(self, town: Town, notes: Notes) -> Bool {
  every address: Address {
    listed = @return_trip.stops + @return_trip.waiting
    given = @errand(address.curb)?.promised.count(it => it == address) else 0
    if is_promised(town, notes, address) {
      listed.count(it => it == address.curb) == 1 and given == 1
    } else {
      given == 0
    }
  }
}

spec fn Review.just_the_listed_curbs_have_errands(self) -> Bool {
  every curb: Curb { is_listed(@return_trip, curb) == (@errand(curb) is not none) }
}

spec fn Review.errands_give_their_promises_in_order(self, town: Town, notes: Notes) -> Bool {
  every errand in @errands { errand.has_its_promises(town, notes) }
}

// The return trip

spec fn Review.trip_is_a_connected_round_trip(self, town: Town) -> Bool {
  town.connects(@return_trip.path) and town.is_round_trip(@return_trip.path)
}

// Trip's own claim adds that it takes the stops in the order of the list.
spec fn Review.trip_drives_along_every_stop(self) -> Bool {
  every stop in @return_trip.stops { @return_trip.path.has(stop) }
}

spec fn Review.trip_keeps_out_of_closures(self, town: Town, notes: Notes) -> Bool {
  every curb in @return_trip.path { is_open(town, notes, curb.block) }
}

// A curb on the list is a stop if any open way leads to it.
spec fn Review.no_curb_with_an_open_way_waits(self, town: Town, notes: Notes) -> Bool {
  every way: List<Curb> {
    if is_open_way(town, notes, way) { not @return_trip.waiting.has(way[way.size - 1]) }
  }
}

spec fn Review.reach_follows_from_the_closures(self, town: Town, notes: Notes) -> Bool {
  @return_trip.in_reach == left_open(town, notes.closures).within_reach()
}

// The words that those use

spec fn Review.is_in_gap(self, curb: Curb) -> Bool { @gaps.any(gap => gap.reach.has(curb)) }

spec fn Review.credited_lifts(self, curb: Curb) -> Int {
  @lifts.count(lift => lift.place == :at(curb))
}

spec fn is_marked_collected(notes: Notes, curb: Curb) -> Bool {
  notes.findings.any(finding => finding.curb == curb and finding.outcome == :collected)
}

// Whether the shift logged a reading of 0 km/h that was matched to this curb.
spec fn was_seen_standing(track: Track, shift: Shift, curb: Curb) -> Bool {
  any fix in track.fixes {
    shift.has_logged(fix.reading) and fix.reading.speed == 0 and track.path.get(fix.leg) == curb
  }
}

spec fn is_listed(trip: Trip, curb: Curb) -> Bool { trip.stops.has(curb) or trip.waiting.has(curb) }

// The depot's own drive is open, whatever the notes say.
spec fn is_open(town: Town, notes: Notes, block: Size) -> Bool {
  block == town.depot.block or not notes.closures.any(it => it.block == block)
}

spec fn is_open_way(town: Town, notes: Notes, way: [Curb]) -> Bool {
  town.is_way_out(way, []) and every curb in way { is_open(town, notes, curb.block) }
}
