// Says in a sentence or two what the record shows about a curb.
import ../desk
import ../rules/verdicts { Evidence, Verdict }
import ../rules/stretches { Stretch }
import ../rules/town { Curb }
import ./wording { clock }

// A finding is the reason for a status, whatever the record shows.
pub fn reason_for(verdict: Verdict) -> Text {
  finding = verdict.finding else return evidence_for(verdict)
  if finding.note.is_empty() {
    "This is your own finding."
  } else {
    "Your finding: “{finding.note}”"
  }
}

pub fn check_first(stretch: Stretch) -> Text {
  "The path puts {stretch.lifts().with_noun("lift", "lifts")} on {desk.town.street(stretch.curb)} that may belong here."
}

// Why a passed or missed curb stays on the list. Her finding comes first, whatever the record
// shows.
pub fn still_owed(verdict: Verdict) -> Text {
  if verdict.finding is not none {
    "You marked it as not collected, and your finding stands."
  } else if verdict.evidence.lifts > 0 {
    "Too few bins were lifted there: {verdict.evidence.lifts} of {verdict.evidence.bins}."
  } else {
    "The record shows nothing lifted there, so it can’t be marked as collected."
  }
}

pub fn out_of_reach(curb: Curb) -> Text {
  if desk.notes.closure(curb.block) is none {
    "Every way to it is blocked."
  } else {
    "Its block is closed."
  }
}

// The cases are in the order in which the rules weigh them.
pub fn evidence_for(verdict: Verdict) -> Text {
  (curb, evidence) = (verdict.curb, verdict.evidence)
  if evidence.has_enough_lifts() { return "{lifted(curb, evidence)}." }
  if evidence.is_in_gap { return in_gap(curb, evidence) }
  if evidence.lifts > 0 { return "Only {lifted(curb, evidence)}." }
  if evidence.is_driven { return drove_past(curb, evidence) }
  if desk.review.track.path.has(curb.opposite()) {
    "The truck only went the other way, so its arm was on the far side of the street."
  } else {
    "The truck never came down this block."
  }
}

fn lifted(curb: Curb, evidence: Evidence) -> Text {
  first = desk.review.lifts.first_where(it => it.place == :at(curb)) else panic("it has a lift")
  verb = if evidence.lifts == 1 { "was" } else { "were" }
  "{evidence.lifts} of {wording.bins(evidence.bins)} {verb} lifted at {clock(first.time)}"
}

pub fn in_gap(curb: Curb, evidence: Evidence) -> Text {
  gap = desk.review.gaps.first_where(it => it.reach.has(curb)) else panic("it's in a gap")
  (from, to) = (clock(gap.from.reading.time), clock(gap.to.reading.time))
  silence = "There are no readings from {from} to {to}, when the truck could have been here."
  if evidence.lifts == 0 {
    silence
  } else {
    "{silence} Outside that gap, {lifted(curb, evidence)}."
  }
}

fn drove_past(curb: Curb, evidence: Evidence) -> Text {
  // A short block can go by between two readings, and then has no stretch.
  when = if desk.stretches.first_where(it => it.curb == curb) is some(stretch) {
    " at {clock(stretch.from())}, doing {stretch.average_speed()} km/h"
  } else {
    ""
  }

  if evidence.jolts == 0 { return "The truck drove past{when}, and lifted nothing." }
  logged = evidence.jolts.with_noun("lift", "lifts")
  "The truck drove past{when}. Its arm logged {logged}, but a lift counts only if the truck is seen standing."
}
