// A curb's homes, each with its own answer.
import ../desk
import ../rules/town { Address }
import ../rules/verdicts { Verdict }
import ./answers { AnswerBadge }
import ./wording

pub view HomeList(verdict: Verdict) {
  <section class="task">
    <h3>"Its homes, in driving order"</h3>
    <ul class="homes">
      for address in desk.town.addresses(verdict.curb) key address {
        <HomeRow address={address} verdict={verdict}/>
      }
    </ul>
    <p class="muted">{answers.caveat}</p>
  </section>
}

view HomeRow(address: Address, verdict: Verdict) {
  live answer = desk.answer(address)

  <li>
    <span>{desk.town.name(address)}</span>
    <span class="answer">
      <AnswerBadge answer={@answer} verdict={verdict}/>
      if @answer is :lifted(time) { <span class="muted">" at {wording.clock(time)}"</span> }
    </span>
  </li>
}
