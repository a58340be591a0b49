// Streets Planned and Driven: where a garbage truck went, and what it collected.
import icons { Icon }
import ./desk
import ./rules/verdicts { Status }
import ./views/map

view Page() {
  <div class="app">
    <header class="top">
      <h1><Icon name={icons.truck}/>"Streets Planned and Driven"</h1>
    </header>
    <main>
      <section class="stage" aria-label="Map">
        <Tally/>
        <map.TownMap/>
      </section>
      <aside class="panel"></aside>
    </main>
  </div>
}

// The counts double as the map's legend.
view Tally() {
  <ul class="tally" aria-label="Curbs by status">
    for status in Status.all {
      <li data-status={status}>
        <strong>"{desk.findings.verdicts.count(it => it.status == status)}"</strong>
        " {status.label}"
      </li>
    }
  </ul>
}
