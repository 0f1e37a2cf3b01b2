/* On the template, black is traced and blue is only read. */
.guide { --note: #1f62ad }

.paper-choice { display: flex; align-items: center; gap: 0.5rem; margin: 0 }
.paper-choice select { width: auto }

.map-page ol { margin: 0 }

.map {
  display: block;
  width: 100%;
  fill: var(--ink);

  text { dominant-baseline: central; text-anchor: middle }
  .row-name { text-anchor: end }
  .blank { fill: color-mix(in srgb, var(--paint) 25%, white) }
  .left-out { fill: #777; fill-opacity: 0.3; fill-rule: evenodd }
  .rulers { font-weight: 700 }
  .rulers path { stroke: white; stroke-width: 0.2 }
  .piece path { fill: transparent; stroke: var(--note); stroke-width: 0.2 }
  .piece text { fill: var(--note); stroke: white; stroke-width: 0.5; stroke-linejoin: round; paint-order: stroke }
}

.sheet-page {
  svg { display: block; width: 100%; fill: var(--note) }
  text { dominant-baseline: central; white-space: pre }
  .trim { fill: none; stroke: var(--note); stroke-width: 0.15 }
  .hatching { stroke: #a8a8a8; stroke-width: 0.12 }
  .band-line { stroke: black; stroke-width: 0.3 }
  .outline { stroke: black; stroke-width: 0.4; stroke-linecap: round }
  .band-number { font-size: 3.6px; font-weight: 700; text-anchor: middle }
  .leader path { stroke: var(--note); stroke-width: 0.25; stroke-dasharray: 0.3 0.5 }
  .line-label rect { fill: white; stroke: var(--note); stroke-width: 0.12 }
  .ordinal { fill: white; font-size: 2.6px; font-weight: 700; text-anchor: middle }

  .sheet-name { font-size: 6.5px; font-weight: 700 }
  .title, .corner, .neighbor.right { text-anchor: end }
  .neighbor { font-weight: 700 }
  .neighbor:is(.above, .below) { text-anchor: middle }
  .check-bar { font-size: 2.8px }
  .check-bar path { fill: none; stroke: var(--note); stroke-width: 0.2 }
}

@media screen {
  .sheet-page:not(#shown-sheet) { display: none }

  .map .piece { cursor: pointer; outline: none }
  .map .piece:hover path { fill: var(--note); fill-opacity: 0.12 }
  .map .piece[aria-pressed="true"] path { stroke-width: 0.9 }
  .map .piece:focus-visible path { stroke: var(--primary); stroke-width: 1.2 }
}

@media print {
  .paper.sheet-page { width: var(--width) }
}
