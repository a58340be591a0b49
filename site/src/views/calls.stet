// The residents' calls, each with the answer that the record gives.
import ../desk
import ../focus
import ../rules/calls { Call }
import ./answers { AnswerBadge }

pub view Calls() {
  <p class="lead">
    "These residents say the truck never came. Here’s what its record says. {answers.caveat}"
  </p>
  <blockquote class="report"><strong>"The driver: "</strong>"“{drivers_report()}”"</blockquote>
  <ol class="cards calls">
    for i, call in desk.day.calls key i { <CallCard number={i + 1} call={call}/> }
  </ol>
}

fn drivers_report() -> Text {
  excuses = desk.day.obstacles.map(it => {
    " I couldn’t get into {desk.town.blocks[it.block].street}, though. {it.reason}."
  })

  "I did the whole round.{excuses.join("")}"
}

view CallCard(number: Int, call: Call) {
  live verdict = desk.verdict_at(call.address)
  live answer = desk.answer(call.address)

  <li>
    <button class="plain" on.click={focus.go_to(call.address.curb)}>
      <span class="marker" data-status={answers.tone(@answer, @verdict)}>"{number}"</span>
      <strong>{desk.town.name(call.address)}</strong>
      <AnswerBadge answer={@answer} verdict={@verdict}/>
      <span class="detail">{answers.detail(@answer, @verdict)}</span>
    </button>
  </li>
}
