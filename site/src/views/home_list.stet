// A curb's homes, each with its own answer and a way to log its call.
import ../desk
import ../rules/town { Address }
import ../rules/verdicts { Verdict }
import ./answers { AnswerBadge }
import ./call_form { HomeCallForm }
import ./wording

pub view HomeList(verdict: Verdict) {
  <section class="task">
    <h3>"Its homes, in driving order"</h3>
    <ul class="homes">
      for address in desk.town.addresses(verdict.curb) key address {
        <HomeRow address={address} verdict={verdict}/>
      }
    </ul>
    <p class="muted">{answers.caveat}</p>
  </section>
}

view HomeRow(address: Address, verdict: Verdict) {
  var is_logging = false
  live answer = desk.answer(address)
  live name = desk.town.name(address)

  <li tabindex="-1">
    <span>{@name}</span>
    <span class="answer">
      <AnswerBadge answer={@answer} verdict={verdict}/>
      if @answer is :lifted(time) { <span class="muted">" at {wording.clock(time)}"</span> }
    </span>
    if desk.call_number(address) is some(number) {
      <span class="muted call-number">"Call {number}"</span>
    } else {
      <button
        class="small"
        aria-label="Log a call from {@name}"
        aria-expanded={@is_logging}
        on.click={@is_logging = not @is_logging}
      >
        "Log a call"
      </button>
      if @is_logging {
        <HomeCallForm address={address} on.done={@is_logging = false}/>
      }
    }
  </li>
}
