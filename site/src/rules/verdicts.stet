// Gives each planned curb its status, from the evidence and the supervisor's findings.
import json { Json }
import ./gaps { Gap }
import ./lifts { Lift }
import ./town { Curb, Town }
import ./track { Track }

pub table Status | label: Str  | needs_service: Bool {
  collected      | "Collected" | false
  passed         | "Passed"    | true
  missed         | "Missed"    | true
  unknown        | "Unknown"   | false
}

pub type Outcome = collected | not_collected
pub Outcome is Json

// What the supervisor found out about a curb, as by ringing a resident.
pub data Finding { curb: Curb, outcome: Outcome, note: Text }

// Saved notes keep the field names that they were first written with.
pub Finding is Json { outcome as "finding" }

// `lifts` leaves out the jolts, and `is_driven` counts only the curb's own direction.
pub data Evidence { bins: Size, lifts: Size, jolts: Size, is_driven: Bool, is_in_gap: Bool }

pub spec fn Evidence.is_true_of(
  self,
  curb: Curb,
  town: Town,
  track: Track,
  lifts: [Lift],
  gaps: [Gap],
) -> Bool {
  town.has(curb)
    and @bins == town.bins(curb)
    and @lifts == lifts.count(lift => lift.place == :at(curb))
    and @jolts == lifts.count(lift => lift.place == :jolt(curb))
    and @is_driven == track.path.has(curb)
    and @is_in_gap == gaps.any(gap => gap.reach.has(curb))
}

fn gather(town: Town, track: Track, lifts: [Lift], gaps: [Gap], curb: Curb) -> Evidence {
  claim result.is_true_of(curb, town, track, lifts, gaps)

  Evidence {
    bins: town.bins(curb),
    lifts: lifts.count(lift => lift.place == :at(curb)),
    jolts: lifts.count(lift => lift.place == :jolt(curb)),
    is_driven: track.path.has(curb),
    is_in_gap: gaps.any(gap => gap.reach.has(curb)),
  }
}

// Not every home puts its bin out, so two in three is enough.
pub fn Evidence.has_enough_lifts(self) -> Bool { @lifts > 0 and 3 * @lifts >= 2 * @bins }

// Nobody can call a curb collected if the record shows that nothing was lifted there.
pub fn Evidence.allows(self, outcome: Outcome) -> Bool {
  outcome == :not_collected or @lifts > 0 or @is_in_gap
}

table status_of(
  outcome: Outcome?,
  has_enough_lifts: Bool,
  is_in_gap: Bool,
  is_driven: Bool,
) -> Status {
  some(:collected)     | _    | _    | _    => :collected
  some(:not_collected) | _    | _    | _    => :missed
  none                 | true | _    | _    => :collected
  none                 | _    | true | _    => :unknown
  none                 | _    | _    | true => :passed
  none                 | _    | _    | _    => :missed
}

// `finding` is the one that was followed, if any.
pub data Verdict { curb: Curb, status: Status, evidence: Evidence, finding: Finding? }

// Whether the record leaves a question that the supervisor hasn't yet answered.
pub fn Verdict.is_unsettled(self) -> Bool {
  @finding is none and (@status == :unknown or (@status == :passed and @evidence.lifts > 0))
}

// A finding that the evidence doesn't allow, as after the path has been corrected, is set aside.
fn judge(curb: Curb, evidence: Evidence, findings: [Finding]) -> Verdict {
  claim result.curb == curb and result.evidence == evidence
  claim if result.finding is some(finding) { findings.has(finding) and finding.curb == curb }

  finding = findings.last_where(it => it.curb == curb and evidence.allows(it.outcome))
  has_enough = evidence.has_enough_lifts()
  status = status_of(finding?.outcome, has_enough, evidence.is_in_gap, evidence.is_driven)
  Verdict { curb, status, evidence, finding }
}

// The finding that a curb's verdict follows. This checks `judge`, so the two stay apart.
pub spec fn followed(findings: [Finding], curb: Curb, evidence: Evidence) -> Finding? {
  findings.last_where(it => it.curb == curb and evidence.allows(it.outcome))
}

// A curb that's planned twice is judged once.
pub fn judge_all(
  town: Town,
  planned: [Curb],
  track: Track,
  lifts: [Lift],
  gaps: [Gap],
  findings: [Finding],
) -> List<Verdict> {
  claim every curb: Curb {
    result.count(it => it.curb == curb) == if planned.has(curb) { 1 } else { 0 }
  }

  claim every later in 0..result.size {
    every earlier in 0..later { result[earlier].curb != result[later].curb }
  }

  claim every it in result { it.evidence.is_true_of(it.curb, town, track, lifts, gaps) }
  claim every it in result { identical(it, judge(it.curb, it.evidence, findings)) }

  var verdicts = List<Verdict>()
  for curb in planned {
    if verdicts.any(it => it.curb == curb) { continue }
    verdicts.push(judge(curb, gather(town, track, lifts, gaps, curb), findings))
  }

  verdicts
}
