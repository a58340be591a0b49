// One stretch of the matched path, and the streets that it could be moved to.
import icons { Icon }
import widgets/toasts
import ../desk
import ../replay
import ../rules/notes { Notes }
import ../rules/stretches { Stretch }
import ./wording { clock }

pub view StretchPanel(stretch: Stretch) {
  live pin = stretch.pin(desk.notes.pins)
  live is_doubtful = stretch.is_doubtful(desk.town, desk.notes.pins)
  live others = stretch.other_blocks(desk.town)

  <header class="subject">
    <h2>{desk.town.street(stretch.curb)}</h2>
    if @is_doubtful {
      <span class="badge warning">"Doubtful"</span>
    } else if @pin is not none {
      <span class="badge primary">"Pinned by you"</span>
    }
  </header>
  <p class="muted">
    "{clock(stretch.from())} to {clock(stretch.to())}, heading {wording.heading(desk.town, stretch.curb)}"
  </p>
  <dl class="figures">
    <div><dt>"Readings"</dt><dd>"{stretch.readings.size}"</dd></div>
    <div><dt>"Average speed"</dt><dd>"{stretch.average_speed()} km/h"</dd></div>
    <div><dt>"Lifts"</dt><dd>"{stretch.lifts()}"</dd></div>
  </dl>
  if @is_doubtful { <p class="reason">{doubt(stretch)}</p> }
  <div class="row">
    <button on.click={replay.play_between(stretch.from(), stretch.to())}>
      <Icon name={icons.play}/>"Watch this stretch"
    </button>
  </div>
  <section class="task" tabindex="-1">
    <h3>"Which street was the truck on?"</h3>
    if @pin is some(pin) {
      which = if @is_doubtful { "only some of these" } else { "these" }
      <p>"You’ve pinned {which} readings to {desk.town.street(stretch.curb)}."</p>
      <div class="row">
        <button on.click={correct(notes => notes.unpin(pin))}>"Remove pin"</button>
      </div>
    }
    if @pin is none or @is_doubtful {
      <p class="muted">
        if @others.is_empty() {
          "No other street is near enough to these readings."
        } else {
          "The path is matched again around your choice, so it stays connected."
        }
      </p>
      <ul class="cards options">
        for block in @others { <Option stretch={stretch} block={block} verb="Move to"/> }
        <Option stretch={stretch} block={stretch.curb.block} verb="Keep on"/>
      </ul>
    }
  </section>
}

view Option(stretch: Stretch, block: Size, verb: Str) {
  <li>
    <button class="plain" on.click={correct(notes => notes.pin(stretch.pin_to(block)))}>
      <strong>"{verb} {wording.block(desk.town.blocks[block])}"</strong>
      <span class="muted">"{stretch.meters_from(desk.town, block).to_fixed(0)} m away"</span>
    </button>
  </li>
}

pub fn doubt(stretch: Stretch) -> Text {
  if stretch.lifts() > 0 and desk.town.bins(stretch.curb) == 0 {
    "The truck lifted {wording.bins(stretch.lifts())} here, but nobody lives on this side."
  } else {
    "The readings keep well to one side of this street."
  }
}

// A correction can change curbs that she isn't looking at, so each change is announced.
fn correct(make_change: fn(edit Notes)) {
  before = copy desk.review.verdicts
  desk.change(make_change)
  for verdict in desk.review.verdicts {
    if before.any(it => it.curb == verdict.curb and it.status != verdict.status) {
      toasts.show("{wording.curb(desk.town, verdict.curb)} is now {verdict.status.name}.")
    }
  }
}
