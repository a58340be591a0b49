// Streets Planned and Driven: where a garbage truck went, and what it collected.
import icons { Icon }
import ./desk
import ./focus
import ./rules/verdicts { Status }
import ./sample/days { DayNumber }
import ./views/layers
import ./views/map
import ./views/panel
import ./views/wording

view Page() {
  <div class="app">
    <header class="top">
      <h1><Icon name={icons.truck}/>"Streets Planned and Driven"</h1>
      <DayPicker/>
    </header>
    <main>
      <section class="stage" aria-label="Map">
        <div class="map-bar"><Tally/><layers.Switches/></div>
        <map.TownMap/>
      </section>
      <panel.Panel/>
    </main>
  </div>
}

fn open_day(number: DayNumber) {
  desk.open(number)
  focus.clear()
}

view DayPicker() {
  <select aria-label="Day" value={desk.day_number} on.change={open_day(value)}>
    for number in 0..days.day_count {
      <option value={number}>{wording.day(number)}</option>
    }
  </select>
}

// The counts double as the map's legend.
view Tally() {
  <ul class="tally" aria-label="Curbs by status">
    for status in Status.all {
      <li data-status={status}>
        <strong>"{desk.findings.verdicts.count(it => it.status == status)}"</strong>
        " {status.label}"
      </li>
    }
  </ul>
}
