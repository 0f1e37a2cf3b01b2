.guide { min-height: 100%; padding: 0.75rem 1.25rem 2rem; background: var(--muted) }

.guide > [role="tablist"] { justify-content: center; margin: 0 0 0.75rem }
.guide > [role="tabpanel"] { margin: 0; padding: 0 }

.print-bar {
  display: flex;
  flex-wrap: wrap;
  align-items: center;
  justify-content: center;
  gap: 0.5rem 1.5rem;
  margin-bottom: 0.75rem;

  p { margin: 0; color: var(--muted-foreground) }
}

.sheets {
  display: grid;
  grid-template-columns: repeat(auto-fit, minmax(min(100%, 36rem), 1fr));
  gap: 1.25rem;
  max-width: 100rem;
  margin: auto;
}

.paper {
  --paper: white;
  --background: white;
  --card: white;

  min-width: 0;
  padding: 4%;
  background: white;
  color: var(--ink);
  box-shadow: 0 1px 6px rgb(0 0 0 / 0.15);

  h2 { margin: 0 0 3mm; font: 700 19pt / 1.2 var(--font-heading); overflow-wrap: anywhere }
  ol { margin: 0 0 4mm; font-size: 10pt }
  li { margin: 0 }
  table { font-size: 9pt }
  tr { --row-background: white }
  th, td { height: auto; padding: 0.6mm 1.5mm; font-size: inherit; line-height: 1.3; white-space: nowrap }
  td:last-child { white-space: normal; overflow-wrap: anywhere }
  :is(th, td):last-child { padding-inline-start: 4mm }
  .total { margin: 3mm 0 0; font-size: 10pt; font-weight: 600 }
}

@media screen {
  .paper :is(th, td) { padding-block: 1.8mm }
}

.facts {
  display: flex;
  flex-wrap: wrap;
  justify-content: space-between;
  gap: 1mm 4mm;
  margin: 0 0 3mm;
  padding: 2mm 0;
  border-block: 1px solid var(--soft-ink);

  dt { color: var(--soft-ink); font-size: 8.5pt }
  dd { margin: 0; font-size: 11pt; font-weight: 650 }
}

.blueprint {
  display: block;
  width: 100%;
  fill: var(--ink);
  font-size: 3.2px;

  text { dominant-baseline: central; white-space: pre }
  .band { fill: color-mix(in srgb, var(--paint) 15%, white); stroke: var(--ink) }
  .band.odd { fill: color-mix(in srgb, var(--paint) 38%, white) }

  .grid { fill: var(--soft-ink); font-size: 2.6px }
  .grid path { stroke: #3d7fc4; stroke-width: 0.12; opacity: 0.7 }
  .up { text-anchor: end }
  .across, .band-number, .ordinal { text-anchor: middle }

  .band-number { font-size: 3.6px; font-weight: 700 }
  .callout path, .check-bar path { fill: none; stroke: var(--ink); stroke-width: 0.2 }
  .ordinal { fill: white; font-size: 2.6px; font-weight: 700 }
  .check-bar { font-size: 2.8px }
}

@page { margin: 11mm }

@media print {
  .app > header.top-bar, .guide > [role="tablist"], .print-bar { display: none }
  .app, .sheets { display: block; height: auto }
  .app > main > [role="tabpanel"] { height: auto; overflow: visible }
  .guide { padding: 0; background: none }

  /* A browser shrinks every page to fit whatever sticks out of one, and that would spoil the scale. */
  .paper { width: 186mm; margin: auto; padding: 0; overflow-x: clip; box-shadow: none }
  .paper .data-table { margin-inline: 0; padding-inline: 0 }
  .paper + .paper { break-before: page }
}
