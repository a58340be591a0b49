// Gives each planned curb its status, from the evidence and the supervisor's rulings.
import json { Json }
import ./gaps { Gap }
import ./lifts { Lift }
import ./town { Curb, Town }
import ./track { Track }

pub table Status | label: Str  | needs_service: Bool {
  collected      | "Collected" | false
  passed         | "Passed"    | true
  missed         | "Missed"    | true
  unknown        | "Unknown"   | false
}

// What the supervisor found out about a curb, as by ringing a resident.
pub type Finding = collected | not_collected
pub Finding is Json

pub data Ruling { curb: Curb, finding: Finding, note: Text }
pub Ruling is Json

// `lifts` leaves out the jolts, and `is_driven` counts only the curb's own direction.
pub data Evidence { bins: Size, lifts: Size, jolts: Size, is_driven: Bool, is_in_gap: Bool }

pub spec fn Evidence.is_true_of(
  self,
  curb: Curb,
  town: Town,
  track: Track,
  lifts: [Lift],
  gaps: [Gap],
) -> Bool {
  town.has(curb)
    and @bins == town.bins(curb)
    and @lifts == lifts.count(lift => lift.place == :at(curb))
    and @jolts == lifts.count(lift => lift.place == :jolt(curb))
    and @is_driven == track.path.has(curb)
    and @is_in_gap == gaps.any(gap => gap.reach.has(curb))
}

fn gather(town: Town, track: Track, lifts: [Lift], gaps: [Gap], curb: Curb) -> Evidence {
  claim result.is_true_of(curb, town, track, lifts, gaps)

  Evidence {
    bins: town.bins(curb),
    lifts: lifts.count(lift => lift.place == :at(curb)),
    jolts: lifts.count(lift => lift.place == :jolt(curb)),
    is_driven: track.path.has(curb),
    is_in_gap: gaps.any(gap => gap.reach.has(curb)),
  }
}

// Not every home puts its bin out, so two in three is enough.
pub fn Evidence.has_enough_lifts(self) -> Bool { @lifts > 0 and 3 * @lifts >= 2 * @bins }

// Nobody can call a curb collected if the record shows that nothing was lifted there.
pub fn Evidence.allows(self, finding: Finding) -> Bool {
  finding == :not_collected or @lifts > 0 or @is_in_gap
}

table status_of(
  finding: Finding?,
  has_enough_lifts: Bool,
  is_in_gap: Bool,
  is_driven: Bool,
) -> Status {
  some(:collected)     | _    | _    | _    => :collected
  some(:not_collected) | _    | _    | _    => :missed
  none                 | true | _    | _    => :collected
  none                 | _    | true | _    => :unknown
  none                 | _    | _    | true => :passed
  none                 | _    | _    | _    => :missed
}

// `ruling` is the one that was followed, if any.
pub data Verdict { curb: Curb, status: Status, evidence: Evidence, ruling: Ruling? }

// Whether the record leaves a question that the supervisor hasn't yet answered.
pub fn Verdict.is_unsettled(self) -> Bool {
  @ruling is none and (@status == :unknown or (@status == :passed and @evidence.lifts > 0))
}

// A ruling that the evidence doesn't allow, as after the path has been corrected, is set aside.
fn judge(curb: Curb, evidence: Evidence, rulings: [Ruling]) -> Verdict {
  claim result.curb == curb and result.evidence == evidence
  claim if result.ruling is some(ruling) { rulings.has(ruling) and ruling.curb == curb }

  ruling = rulings.last_where(it => it.curb == curb and evidence.allows(it.finding))
  has_enough = evidence.has_enough_lifts()
  status = status_of(ruling?.finding, has_enough, evidence.is_in_gap, evidence.is_driven)
  Verdict { curb, status, evidence, ruling }
}

// The ruling that a curb's verdict follows.
pub spec fn followed(rulings: [Ruling], curb: Curb, evidence: Evidence) -> Ruling? {
  rulings.last_where(it => it.curb == curb and evidence.allows(it.finding))
}

// A curb that's planned twice is judged once.
pub fn judge_all(
  town: Town,
  planned: [Curb],
  track: Track,
  lifts: [Lift],
  gaps: [Gap],
  rulings: [Ruling],
) -> List<Verdict> {
  claim every curb: Curb {
    result.count(it => it.curb == curb) == if planned.has(curb) { 1 } else { 0 }
  }

  claim every later in 0..result.size {
    every earlier in 0..later { result[earlier].curb != result[later].curb }
  }

  claim every it in result { it.evidence.is_true_of(it.curb, town, track, lifts, gaps) }
  claim every it in result { identical(it, judge(it.curb, it.evidence, rulings)) }

  var verdicts = List<Verdict>()
  for curb in planned {
    if verdicts.any(it => it.curb == curb) { continue }
    verdicts.push(judge(curb, gather(town, track, lifts, gaps, curb), rulings))
  }

  verdicts
}
