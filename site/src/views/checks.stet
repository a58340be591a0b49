// What the record leaves in doubt, and what the supervisor has settled so far.
import icons { Icon }
import ../desk
import ../focus
import ../rules/stretches { Stretch }
import ./parts { CurbCard }
import ./stretch_panel
import ./wording { clock }

live pinned = desk.stretches.filter(it => {
  it.pin(desk.notes.pins) is not none and not it.is_doubtful(desk.town, desk.notes.pins)
})

live marked = desk.review.verdicts.filter(it => it.finding is not none)

pub live count = desk.doubtful_stretches.size + desk.unsettled.size

pub view Checks() {
  if @count == 0 {
    <p class="empty">"Nothing is left in doubt. The return trip is ready."</p>
  } else {
    <p class="lead">"The record can’t settle these by itself. Open one to correct it."</p>
    <ul class="cards open-checks">
      for stretch in desk.doubtful_stretches key stretch.from() {
        <StretchCard stretch={stretch} badge="Doubtful" detail={stretch_panel.doubt(stretch)}/>
      }
      for verdict in desk.unsettled key verdict.curb { <CurbCard verdict={verdict}/> }
    </ul>
  }
  if not @pinned.is_empty() or not @marked.is_empty() {
    <h3>"Settled by you"</h3>
    <ul class="cards settled-checks">
      for stretch in @pinned key stretch.from() {
        <StretchCard
          stretch={stretch}
          badge="Pinned"
          detail="You chose the street for this stretch."
        />
      }
      for verdict in @marked key verdict.curb { <CurbCard verdict={verdict}/> }
    </ul>
  }
}

view StretchCard(stretch: Stretch, badge: Str, detail: Str) {
  <li>
    <button class="plain" on.click={focus.go_to_stretch(stretch)}>
      <span class="marker route"><Icon name={icons.route}/></span>
      <strong>"{desk.town.street(stretch.curb)} at {clock(stretch.from())}"</strong>
      <span class="badge">{badge}</span>
      <span class="detail">{detail}</span>
    </button>
  </li>
}
