// All that's known about the selected curb.
import ../desk
import ../focus
import ../rules/calls { Call }
import ../rules/town { Curb }
import ./closures { ClosureForm }
import ./decision_form { DecisionForm }
import ./home_list { HomeList }
import ./parts { StatusBadge }
import ./reasons
import ./finding_form { FindingForm }
import ./wording

pub view CurbPanel(curb: Curb) {
  live verdict = desk.review.verdict(curb)

  <header class="subject">
    <h2>{wording.curb(desk.town, curb)}</h2>
    if @verdict is some(verdict) { <StatusBadge status={verdict.status}/> }
  </header>
  if @verdict is some(verdict) {
    <p class="muted">
      "{wording.bins(verdict.evidence.bins)} on the {wording.side(desk.town, curb)}"
    </p>
    <p class="reason">{reasons.evidence_for(verdict)}</p>
    if desk.stretch_that_may_explain(verdict) is some(stretch) {
      <div class="doubt">
        <p>{reasons.check_first(stretch)}</p>
        <button class="primary" on.click={focus.go_to_stretch(stretch)}>
          "Check that stretch"
        </button>
      </div>
    }
  } else {
    <p class="reason">"Nobody lives on this side, so there’s nothing to collect."</p>
  }
  for call in desk.calls.filter(it => it.address.curb == curb) key call.address {
    <CallReport call={call}/>
  }
  if @verdict is some(verdict) { <HomeList verdict={verdict}/> }
  <Visits curb={curb}/>
  if @verdict is some(verdict) { <FindingForm verdict={verdict}/> }
  if curb.block != desk.town.depot.block { <ClosureForm block={curb.block}/> }
}

view CallReport(call: Call) {
  <div class="call">
    <blockquote class="report">
      <strong>
        if not call.name.is_empty() { "{call.name}, " }
        "{desk.town.name(call.address)}"
        if not call.words.is_empty() { ": " }
      </strong>
      if not call.words.is_empty() { "“{call.words}”" }
    </blockquote>
    <DecisionForm address={call.address}/>
  </div>
}

// Each time that the truck was seen on the curb's block, going either way.
view Visits(curb: Curb) {
  live visits = desk.stretches.filter(it => it.curb.block == curb.block)

  if @visits.is_empty() { return }
  <section class="task">
    <h3>"The truck on this block"</h3>
    <ul class="cards options visits">
      for visit in @visits key visit.from() {
        side = if visit.curb == curb { "this side" } else { "far side" }
        <li>
          <button class="plain" on.click={focus.go_to_stretch(visit)}>
            <strong>"{wording.clock(visit.from())}, {side}"</strong>
            <span class="muted">
              "{visit.average_speed()} km/h, {visit.lifts().with_noun("lift", "lifts")}"
            </span>
          </button>
        </li>
      }
    </ul>
  </section>
}
