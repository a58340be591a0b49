// Streets Planned and Driven: where a garbage truck went, and what it collected.
import icons { Icon }
import widgets/toasts
import widgets/tooltips
import ./desk
import ./focus
import ./replay
import ./rules/verdicts { Status }
import ./sample/days { DayNumber }
import ./views/layers
import ./views/map
import ./views/panel
import ./views/timeline
import ./views/wording

view Page() {
  <div class="app">
    <header class="top">
      <h1><Icon name={icons.truck}/>"Streets Planned and Driven"</h1>
      <DayPicker/>
      <UndoButtons/>
    </header>
    <main>
      <section class="stage" aria-label="Map">
        <div class="map-bar"><Tally/><layers.Switches/></div>
        <map.TownMap/>
        <timeline.Timeline/>
      </section>
      <panel.Panel/>
    </main>
    <tooltips.Tooltips/>
    <toasts.ToastList/>
  </div>
}

fn open_day(number: DayNumber) {
  replay.stop()
  desk.open(number)
  focus.clear()
}

view DayPicker() {
  <select aria-label="Day" value={desk.day_number} on.change={open_day(value)}>
    for number in 0..days.day_count {
      <option value={number}>{wording.day(number)}</option>
    }
  </select>
}

view UndoButtons() {
  <button
    class="ghost icon"
    aria-label="Undo"
    data-tip="Undo"
    disabled={not desk.can_undo}
    on.click={desk.step_back()}
  >
    <Icon name={icons.undo_2}/>
  </button>
  <button
    class="ghost icon"
    aria-label="Redo"
    data-tip="Redo"
    disabled={not desk.can_redo}
    on.click={desk.step_forward()}
  >
    <Icon name={icons.redo_2}/>
  </button>
}

// The counts double as the map's legend.
view Tally() {
  <ul class="tally" aria-label="Curbs by status">
    for status in Status.all {
      <li data-status={status}>
        <strong>"{desk.findings.verdicts.count(it => it.status == status)}"</strong>
        " {status.label}"
      </li>
    }
  </ul>
}
