/* --line is a thin line on the screen, at any zoom. */
.handles {
  stroke-width: var(--line);

  :focus { outline: none }

  .mirror { stroke: var(--handle); stroke-dasharray: 4 12; opacity: 0.3; pointer-events: none }
  .body { fill: transparent; cursor: move }
  .ring:hover .body { stroke: var(--handle); stroke-dasharray: 8 6 }
  .body:focus-visible { stroke: var(--handle); stroke-width: calc(3 * var(--line)) }
  .edge { fill: none; stroke: transparent; cursor: crosshair }
  .selected { fill: none; stroke: var(--handle); pointer-events: none }

  .point { cursor: grab }
  .point .reach { fill: transparent }
  .point rect { fill: white; stroke: var(--handle) }
  .point:hover .reach, .point:focus-visible .reach { fill: var(--handle); opacity: 0.3 }
  .point.current rect { fill: var(--handle) }

  .resizer { cursor: nwse-resize }
  .resizer circle { fill: var(--handle) }
  .resizer:focus-visible circle { stroke: var(--ink); stroke-width: 5 }
  .resizer path { fill: none; stroke: white; stroke-width: 2.5 }
}

.drawing {
  cursor: crosshair;

  .sheet { fill: none; stroke: var(--handle); stroke-width: 2; stroke-dasharray: 8 8; opacity: 0.5 }
  .stroke { fill: var(--handle); fill-opacity: 0.12; stroke: var(--handle); stroke-width: 4; stroke-linejoin: round }
}

.tracing {
  opacity: 0.4;
  pointer-events: none;

  img { display: block; width: 100%; height: 100%; object-fit: contain }
}
