// The residents' calls, each with the answer that the record gives, and its state.
import ../desk
import ../focus
import ../rules/calls { Call }
import ./answers { AnswerBadge }
import ./call_form { CallForm, Entry }
import ./decision_form { DecisionForm }

pub view Calls() {
  var entered: Entry? = none

  fn show(entry: Entry) {
    number = desk.call_number(entry.address) else return
    @entered = entry
    Window.focus("call-{number}")
  }

  <CallForm on.enter={show(value)}/>
  <p class="lead">
    "These residents say the truck never came. Here’s what its record says. {answers.caveat}"
  </p>
  <blockquote class="report"><strong>"The driver: "</strong>"“{drivers_report()}”"</blockquote>
  <ol class="cards calls" tabindex="-1">
    for i, call in desk.calls key call.address {
      entry = if @entered?.address == call.address { @entered } else { none }
      <CallCard number={i + 1} call={call} entry={entry}/>
    }
  </ol>
}

fn drivers_report() -> Text {
  excuses = desk.day.obstacles.map(it => {
    " I couldn’t get into {desk.town.blocks[it.block].street}, though. {it.reason}."
  })

  "I did the whole round.{excuses.join("")}"
}

// `entry` is given for the call that she has just entered.
view CallCard(number: Int, call: Call, entry: Entry?) {
  live verdict = desk.verdict_at(call.address)
  live answer = desk.answer(call.address)

  <li id="call-{number}" class.current={entry is not none} tabindex="-1">
    if entry?.is_new == false {
      <p class="repeat">"This home already has a call, so nothing was added."</p>
    }
    <button class="plain" on.click={focus.go_to(call.address.curb)}>
      <span class="marker" data-status={answers.tone(@answer, @verdict)}>"{number}"</span>
      <strong>{desk.town.name(call.address)}</strong>
      <AnswerBadge answer={@answer} verdict={@verdict}/>
      <span class="detail">{answers.detail(@answer, @verdict)}</span>
    </button>
    <DecisionForm address={call.address}/>
  </li>
}
