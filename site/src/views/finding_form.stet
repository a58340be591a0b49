// Where the supervisor records what she has found out about a curb.
import unicode
import ../desk
import ../rules/verdicts { Finding, Outcome, Verdict }

table phrase(outcome: Outcome) -> Str {
  :collected     => "collected"
  :not_collected => "not collected"
}

pub view FindingForm(verdict: Verdict) {
  <section class="task" tabindex="-1">
    <h3>"Your finding"</h3>
    if desk.notes.finding(verdict.curb) is some(finding) {
      <Recorded finding={finding} is_followed={verdict.finding is not none}/>
    } else if verdict.status.needs_service and not verdict.evidence.allows(:collected) {
      <p class="muted">
        "Nothing was lifted here, so this curb can’t be marked as collected. It’s on the return list."
      </p>
    } else {
      <Choices verdict={verdict}/>
    }
  </section>
}

view Recorded(finding: Finding, is_followed: Bool) {
  <p class="recorded">
    "You marked this curb as {phrase(finding.outcome)}."
    if not finding.note.is_empty() { " “{finding.note}”" }
  </p>
  if not is_followed {
    <p class="alert warning">
      "That’s set aside, since the path now shows that nothing was lifted here."
    </p>
  }
  <div class="row">
    <button on.click={desk.change(notes => notes.withdraw_finding(finding.curb))}>
      "Withdraw finding"
    </button>
  </div>
}

view Choices(verdict: Verdict) {
  var note = ""

  fn record(outcome: Outcome) {
    finding = Finding { curb: verdict.curb, outcome, note: unicode.trim(@note) }
    desk.change(notes => notes.record_finding(finding))
  }

  <input
    aria-label="How you know"
    placeholder="How you know, such as “Rang number 22”"
    maxlength="120"
    value={edit @note}
  />
  <div class="row">
    if verdict.status != :collected {
      <button on.click={record(:collected)}>"Mark collected"</button>
    }
    <button on.click={record(:not_collected)}>"Mark not collected"</button>
  </div>
}
