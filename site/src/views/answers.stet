// Puts a home's answer into words.
import ../desk
import ../rules/homes { Answer }
import ../rules/verdicts { Status, Verdict }
import ./reasons
import ./wording { clock }

pub const caveat = "Positions wobble, so a lift can be tied to a neighbor’s bin."

table label(answer: Answer) -> Str {
  :check_first                  => "Check first"
  :lifted(_)                    => "Lifted"
  :no_lift                      => "No lift here"
  :in_gap or :as_curb(:unknown) => "Can’t tell yet"
  :as_curb(:collected)          => "The truck came"
  :as_curb(:passed)             => "It only passed"
  :as_curb(:missed)             => "It was missed"
}

// The status whose color an answer takes. A bin that was left isn't green, even if its curb is.
pub fn tone(answer: Answer, verdict: Verdict) -> Status {
  match answer {
    :lifted(_) => :collected
    :in_gap => :unknown
    :no_lift => :passed
    :check_first | :as_curb(_) => verdict.status
  }
}

pub fn detail(answer: Answer, verdict: Verdict) -> Text {
  match answer {
    :check_first =>
      reasons.check_first(desk.stretch_that_may_explain(verdict) else panic("it's in doubt"))
    :lifted(time) => "A lift at {clock(time)} is tied to this bin."
    :in_gap => reasons.in_gap(verdict.curb, verdict.evidence)
    :no_lift => "{reasons.evidence_for(verdict)} No lift is tied to this one."
    :as_curb(_) => reasons.reason_for(verdict)
  }
}

pub view AnswerBadge(answer: Answer, verdict: Verdict) {
  if answer == :check_first {
    <span class="badge">{label(answer)}</span>
  } else {
    <span class="badge status-badge" data-status={tone(answer, verdict)}>{label(answer)}</span>
  }
}
