@import "stet/look";

@palette { color: #1f6f5c; gray: warm }

:root {
  --font-size: 14px;
  --font-heading: "Iowan Old Style", "Palatino Linotype", Georgia, serif;

  --collected: light-dark(#3f9f73, #4db98a);
  --passed: light-dark(#e08700, #ffb02e);
  --missed: light-dark(#d62839, #ff6673);
  --unknown: light-dark(#7a55d6, #b39aff);
  --route: light-dark(#1565d8, #6cb0ff);
  --plan: light-dark(#6b86e0, #7f97ee);
  --lift: light-dark(#17694a, #8be6bb);
  --highlight: light-dark(#ffe873, #6b5d12);
  --trail: light-dark(#33414f, #d3dde6);

  --land: light-dark(#f3efe4, #1c2024);
  --street: light-dark(#ffffff, #343a41);
  --street-edge: light-dark(#d9d2c0, #14171a);
  --water: light-dark(#b9dae6, #1b3a4b);
  --grass: light-dark(#d9e7c3, #22362a);
  --tree: light-dark(#b5d09a, #2e4d37);
  --building: light-dark(#d6ccb8, #3a3d40);
  --map-text: light-dark(#5d574a, #b4b9be);
}

[data-status="collected"] { --status: var(--collected) }
[data-status="passed"] { --status: var(--passed) }
[data-status="missed"] { --status: var(--missed) }
[data-status="unknown"] { --status: var(--unknown) }
.promised { --status: var(--route) }

/* The frame */

.app { display: grid; grid-template-rows: auto auto minmax(0, 1fr); height: 100dvh }
.app > main { display: grid; grid-row: 3; grid-template-columns: minmax(0, 1fr) 26rem }

.top {
  display: flex;
  align-items: center;
  gap: 0.5rem;
  padding: 0.55rem 1rem;
  border-bottom: 1px solid var(--border);
}

.top h1 { display: flex; align-items: center; gap: 0.6rem; margin: 0 auto 0 0; font-size: 1.3rem }
.top h1 svg { flex: none; width: 1.5rem; height: 1.5rem; color: var(--primary-text) }

.top select { width: auto }

.unread-notes { display: flex; flex-wrap: wrap; align-items: center; gap: 0.5rem 1rem; border-radius: 0 }
.unread-notes p { flex: 1 1 20rem; margin: 0 }

.stage { display: grid; grid-template-rows: auto minmax(0, 1fr) auto; min-height: 0; background: var(--land) }
.panel { display: flex; flex-direction: column; min-height: 0; border-left: 1px solid var(--border) }

.map-bar {
  display: flex;
  flex-wrap: wrap;
  align-items: center;
  justify-content: space-between;
  gap: 0.3rem 1rem;
  padding: 0.5rem 1rem;
  border-bottom: 1px solid var(--border);
  background: var(--background);
}

/* Each status has its own pattern as well as its own color. */
.tally { display: flex; flex-wrap: wrap; gap: 0.25rem 0.9rem; margin: 0; padding: 0; list-style: none }
.tally strong { font-size: 1.25rem; font-variant-numeric: tabular-nums }

.tally li::before {
  content: "";
  display: inline-block;
  width: 1.1rem;
  margin-right: 0.4rem;
  height: 5px;
  background: var(--status);
  vertical-align: 0.25em;
}

.tally [data-status="collected"]::before { height: 2.5px }
.tally [data-status="passed"]::before { mask: linear-gradient(90deg, #000 40%, #0000 0 60%, #000 0) }
.tally [data-status="unknown"]::before { mask: radial-gradient(circle, #000 2.2px, #0000 2.6px) left / 50% 100% }

/* The panel */

.panel [role="tablist"] { flex: none; justify-content: space-between; padding: 0 0.75rem; min-height: 3.25rem; align-items: stretch }
.count { color: var(--muted-foreground); font-variant-numeric: tabular-nums; font-weight: 400 }

.panel-body { display: flex; flex: 1; flex-direction: column; gap: 0.75rem; min-height: 0; padding: 1rem; overflow-y: auto }
.panel-body[hidden] { display: none }
.panel-body > * { flex: none; margin: 0 }
.panel-body h3 { font: 600 1rem var(--font-sans) }
.lead { color: var(--muted-foreground) }
.back { align-self: start; margin: -0.4rem 0 0 -0.5rem }

.subject { display: flex; align-items: center; justify-content: space-between; gap: 0.75rem }
.subject h2 { margin: 0; font-size: 1.45rem }
.subject + .muted { margin-top: -0.6rem }
.reason { font-size: 1.05rem }

.report { padding: 0.6rem 0.8rem; border: 0; border-radius: var(--radius); background: var(--secondary); color: inherit }

.status-badge {
  border: 0;
  background: color-mix(in srgb, var(--status) 16%, var(--background));
  color: color-mix(in oklab, var(--status) 62%, var(--foreground));
  white-space: nowrap;
}

.marker {
  display: inline-grid;
  place-items: center;
  width: 1.45rem;
  height: 1.45rem;
  border-radius: 50%;
  background: var(--status);
  color: var(--background);
  font-size: 0.8rem;
  font-weight: 700;
}

.marker svg { width: 0.85rem; height: 0.85rem }
.marker.route { --status: var(--route) }

/* A list of buttons, each with a marker, a title, a badge and a line of detail. */
.cards { display: grid; gap: 0.4rem; padding: 0; list-style: none }
.cards li { margin: 0 }

.cards li > button {
  display: grid;
  grid-template-columns: auto 1fr auto;
  align-items: center;
  gap: 0.15rem 0.6rem;
  width: 100%;
  padding: 0.55rem 0.7rem;
  border: 1px solid var(--border);
  border-radius: var(--radius);
  background: var(--card);
  text-align: start;
}

.cards li > button:hover { background: var(--muted); border-color: var(--input) }
.cards .detail { grid-column: 2 / -1; color: var(--muted-foreground) }
.cards :is(.caution, .promises) { grid-column: 2 / -1 }
.promises { color: var(--route); font-weight: 600 }
.cards:empty { display: none }
.options li > button { grid-template-columns: 1fr auto }

.calls > li { border: 1px solid var(--border); border-radius: var(--radius); background: var(--card); outline: none; scroll-margin: 1rem }
.calls > li > button { border: 0 }
.calls > .current { border-color: var(--primary); box-shadow: 0 0 0 1px var(--primary) }
.repeat { margin: 0; padding: 0.5rem 0.7rem 0; color: var(--primary-text); font-weight: 600 }

.calls { outline: none }
.call { border-radius: var(--radius); background: var(--secondary) }
.call .report { margin: 0 }

.decision { display: flex; flex-wrap: wrap; align-items: center; justify-content: end; gap: 0.4rem; padding: 0 0.7rem 0.55rem 0.8rem; outline: none }
.calls .decision { padding-left: 2.75rem }
.decision .status { margin-right: auto }
.call .decision button { background: var(--card) }
.decision > :is(p, form) { flex-basis: 100%; min-width: 0; margin: 0 }

.call-form { display: flex; flex-flow: row wrap; gap: 0.4rem }
.call-form > * { flex: 1 1 8rem; min-width: 0; margin: 0 }
.call-form > .address { flex-basis: 12rem }
.call-form > :is(.alert, .one-line) { flex-basis: 100%; overflow-wrap: anywhere }
.call-form input { width: 100% }

.homes { display: grid; gap: 0.25rem; padding: 0; list-style: none }
.homes li { display: grid; grid-template-columns: 1fr 7rem 5.75rem; align-items: center; gap: 0.4rem; min-height: 2rem; margin: 0; outline: none }
.homes .call-number { text-align: center }
.homes .call-form { grid-column: 1 / -1; margin-bottom: 0.4rem }

.way-home > * { margin: 0 }
.way-home p { color: var(--muted-foreground) }

/* Each thing that can be done about the selection. */
.task { display: grid; gap: 0.55rem; padding-top: 0.85rem; border-top: 1px solid var(--border); outline: none }
.task > * { min-width: 0; margin: 0 }
.task .row { --gap: 0.5rem }
.recorded, .detail, .report { overflow-wrap: anywhere }

.doubt { display: grid; justify-items: start; gap: 0.5rem; padding: 0.7rem 0.8rem; border-radius: var(--radius); background: var(--warning-soft) }
.doubt p { margin: 0 }

.figures { display: flex; gap: 0.4rem }
.figures div { flex: 1; padding: 0.5rem 0.7rem; border-radius: var(--radius); background: var(--secondary) }
.figures dt { margin: 0; color: var(--muted-foreground); font-size: 0.87rem; font-weight: 400 }
.figures dd { margin: 0; font-size: 1.3rem; font-weight: 600; white-space: nowrap }

.one-line { display: flex; flex-direction: row; gap: 0.5rem }
.block-chooser input { width: 100% }
.one-line input { flex: 1; min-width: 0 }

/* The table of curbs */

.panel-body > .curb-table { flex: 0 1 auto; min-height: 0 }
.table-tools > :first-child { flex: 1; min-width: 0 }
.curb-table .link { white-space: nowrap; text-decoration: none }
.curb-table .link:hover { text-decoration: underline }
.curb-table :is(th, td) { padding-inline: 0.45rem }
.unplanned { display: flex; flex-wrap: wrap; gap: 0.15rem 0.7rem }

/* Help */

.help { width: min(38rem, calc(100vw - 2rem)); max-width: none }
.help h2 { outline: none }
.meanings { display: grid; grid-template-columns: auto 1fr; gap: 0.5rem 0.8rem }
.meanings > * { margin: 0 }

/* On a narrow screen, the panel goes under the map, and the whole page scrolls. */
@media screen and (max-width: 56rem) {
  .app, .app > main, .stage { display: block; height: auto }
  .app .map { height: 75vw; max-height: 70dvh }
  .panel { min-height: 60dvh; border-top: 1px solid var(--border); border-left: 0 }
  .panel-body { flex: none; overflow: visible }
  .panel-body > .curb-table { max-height: 70dvh }
}

@media screen and (max-width: 38rem) {
  .top { flex-wrap: wrap }
  .top h1 { width: 100% }
  .top select { flex: 1 }
  .map-bar :is(li, label) { font-size: 0.8rem }
  .tally { gap: 0.25rem 0.6rem }
  .tally strong { font-size: 1rem }
  .tally li::before { width: 0.8rem; margin-right: 0.25rem }
  .map-bar, .panel-body { padding-inline: 0.6rem }
  .panel [role="tablist"] { gap: 0.25rem }
  .calls .decision { padding-left: 0.8rem }
  .decision button { padding-inline: 0.55rem }
}

/* On paper, the map is above the list that's open, with none of the controls. */
@media print {
  .app, .app > main, .stage { display: block; height: auto }
  .app .map { height: 12.5cm }
  .panel { border: 0 }
  .panel-body { overflow: visible }
  .cards { grid-template-columns: 1fr 1fr }
  .cards li, .way-home { break-inside: avoid }
  .marker, .badge { print-color-adjust: exact }

  .app :is(.top button, .unread-notes button, .map-bar, .timeline, .map button, [role="tablist"], .trip-tools, .none-blocked, .block-chooser, .call-form, .one-line, .doubt button, .closures button, .homes button, .decision button) {
    display: none;
  }
}
