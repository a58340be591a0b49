// The residents' calls, each with the answer that the record gives.
import ../desk
import ../focus
import ../rules/verdicts { Status }
import ../sample/days { Call }
import ./reasons
import ./wording

table answer(status: Status) -> Str {
  :collected => "The truck came"
  :passed    => "It only passed"
  :missed    => "It was missed"
  :unknown   => "Can’t tell yet"
}

pub view Calls() {
  <p class="lead">"These residents say the truck never came. Here’s what its record says."</p>
  <blockquote class="report"><strong>"The driver: "</strong>"“{drivers_report()}”"</blockquote>
  <ol class="cards calls">
    for i, call in desk.day.calls key i { <CallCard number={i + 1} call={call}/> }
  </ol>
}

fn drivers_report() -> Text {
  excuses = desk.day.obstacles.map(it => {
    " I couldn’t get into {desk.town.blocks[it.block].street}, though. {it.reason}."
  })

  "I did the whole round.{excuses.join("")}"
}

view CallCard(number: Int, call: Call) {
  verdict = desk.findings.verdict(call.curb) else return

  <li>
    <button class="plain" on.click={focus.go_to(call.curb)}>
      <span class="marker" data-status={verdict.status}>"{number}"</span>
      <strong>{wording.address(desk.town, call)}</strong>
      if desk.stretch_that_may_explain(verdict) is some(stretch) {
        <span class="badge">"Check first"</span>
        <span class="detail">{reasons.rival(stretch)}</span>
      } else {
        <span class="badge status-badge" data-status={verdict.status}>
          {answer(verdict.status)}
        </span>
        <span class="detail">{reasons.reason_for(verdict)}</span>
      }
    </button>
  </li>
}
