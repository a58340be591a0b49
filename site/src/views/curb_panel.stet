// All that's known about the selected curb.
import ../desk
import ../rules/town { Curb }
import ./parts { StatusBadge }
import ./reasons
import ./ruling_form { RulingForm }
import ./wording

pub view CurbPanel(curb: Curb) {
  live verdict = desk.findings.verdict(curb)

  <header class="subject">
    <h2>{wording.curb(desk.town, curb)}</h2>
    if @verdict is some(verdict) { <StatusBadge status={verdict.status}/> }
  </header>
  if @verdict is some(verdict) {
    <p class="muted">
      "{wording.bins(verdict.evidence.bins)} on the {wording.side(desk.town, curb)}"
    </p>
    <p class="reason">{reasons.evidence_for(verdict)}</p>
  } else {
    <p class="reason">"Nobody lives on this side, so there’s nothing to collect."</p>
  }
  for call in desk.day.calls.filter(it => it.curb == curb) key call.name {
    <blockquote class="report">
      <strong>"{call.name}, {wording.address(desk.town, call)}: "</strong>
      "“{call.words}”"
    </blockquote>
  }
  if @verdict is some(verdict) { <RulingForm verdict={verdict}/> }
}
