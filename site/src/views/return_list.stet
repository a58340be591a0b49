// The return trip: its stops in order, and the curbs that have to wait for a street to open.
import icons { Icon }
import ../camera
import ../desk
import ../focus
import ../replay
import ../rules/notes { Closure }
import ../rules/town { Curb }
import ../sample/days { Obstacle }
import ./closures { Closures }
import ./parts { StatusBadge }
import ./reasons
import ./wording

live trip = desk.review.return_trip
live bin_counts = @trip.stops.map(curb => desk.errand_at(curb).bins(desk.town))
live directions = wording.directions(desk.town, @trip, @bin_counts)

pub live count = @trip.stops.size + @trip.waiting.size

pub view ReturnList() {
  if @trip.stops.is_empty() {
    <p class="empty">
      if @count == 0 {
        "No curb needs a return trip."
      } else {
        "The truck can’t get to any of these curbs yet."
      }
    </p>
  } else {
    <dl class="figures">
      <div><dt>"Stops"</dt><dd>"{@trip.stops.size}"</dd></div>
      <div><dt>"Bins"</dt><dd>"{@bin_counts.sum()}"</dd></div>
      <div><dt>"Distance"</dt><dd>"{(@trip.meters(desk.town) / 1000.0).to_fixed(1)} km"</dd></div>
    </dl>
  }
  <div class="row trip-tools">
    <UnknownSwitch/>
    <button class="small end" disabled={@count == 0} on.click={print_sheet()}>
      <Icon name={icons.printer}/>"Print"
    </button>
  </div>
  for obstacle in desk.day.obstacles key obstacle.block { <ObstacleHint obstacle={obstacle}/> }
  <ol class="cards stops">
    for i, curb in @trip.stops key curb {
      <Stop curb={curb} mark="{i + 1}" detail={@directions[i]}/>
    }
  </ol>
  if not @trip.stops.is_empty() {
    <section class="way-home">
      <h3>"The way home"</h3>
      <p>{wording.way_home(desk.town, @trip)}</p>
    </section>
  }
  if not @trip.waiting.is_empty() {
    <h3>"Still owed, but out of reach"</h3>
    <ul class="cards waiting">
      for curb in @trip.waiting key curb {
        <Stop curb={curb} mark="!" detail={reasons.out_of_reach(curb)}/>
      }
    </ul>
  }
  <Closures/>
}

// A test can't see the browser's print dialog, so that's behind a port.
pub port Printer {
  print()
}

pub data BrowserPrinter {}

pub BrowserPrinter is Printer {
  fn print(self) { Window.print() }
}

// The driver's sheet is this list under the whole map, with no replay on it.
action print_sheet() {
  skip if running

  camera.show_all()
  replay.stop()
  await next_draw()
  Printer.print()
}

view UnknownSwitch() {
  live unknown = desk.review.verdicts.count(it => it.status == :unknown)

  if @unknown == 0 { return }
  <label>
    <input
      type="checkbox"
      role="switch"
      checked={desk.notes.revisits_unknown}
      on.change={desk.change(notes => notes.revisits_unknown = checked)}
    />
    "Also visit the {@unknown.with_noun("unknown curb", "unknown curbs")}"
  </label>
}

// The driver's word isn't enough to close a street, since it may have cleared.
view ObstacleHint(obstacle: Obstacle) {
  live street = desk.town.blocks[obstacle.block].street
  live closure = Closure { block: obstacle.block, reason: obstacle.reason }

  if not @trip.path.any(curb => curb.block == obstacle.block) { return }
  <div class="doubt">
    <p>"The driver couldn’t get into {@street}. {obstacle.reason}."</p>
    <button class="small" on.click={desk.change(notes => notes.close_block(@closure))}>
      "{@street} is still blocked"
    </button>
  </div>
}

view Stop(curb: Curb, mark: Str, detail: Str) {
  verdict = desk.review.verdict(curb) else return
  errand = desk.review.errand(curb) else return
  promised = wording.addresses(desk.town, errand.promised)

  <li>
    <button class="plain" on.click={focus.go_to(curb)}>
      <span class="marker route">{mark}</span>
      <strong>{wording.curb(desk.town, curb)}</strong>
      if errand.is_owed {
        <StatusBadge status={verdict.status}/>
        if not errand.promised.is_empty() {
          <span class="promises">"Every bin, with a promise to {promised}"</span>
        }
      } else {
        <span class="badge status-badge promised">"Promised"</span>
        <span class="promises">"Only {promised}"</span>
      }
      if desk.stretch_that_may_explain(verdict) is some(stretch) {
        <span class="caution">
          <span class="badge warning">"Check first"</span>
          " {reasons.check_first(stretch)}"
        </span>
      }
      <span class="detail">{detail}</span>
    </button>
  </li>
}
