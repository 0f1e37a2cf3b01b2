.workshop {
  display: grid;
  grid-template: minmax(0, 1fr) / minmax(0, 1fr) 24rem;
  height: 100%;
}

.stage {
  display: flex;
  flex-direction: column;
  gap: 0.6rem;
  padding: 0.75rem 1.25rem;
  container: stage / inline-size;
}

.board {
  flex: 1;
  position: relative;
  min-height: 0;
  container-type: size;
  overflow: hidden;
  border: 1px solid var(--border);
  border-radius: var(--radius);
  background: var(--paper);

  /* The drawing has to fill its element exactly, since the pointer is measured against that. */
  #board {
    display: block;
    width: min(100cqw, 100cqh * var(--aspect));
    overflow: visible;
    touch-action: none;
    user-select: none;
  }
}

.board .nothing {
  position: absolute;
  inset: 45% 45% auto 12%;
  color: var(--soft-ink);
  text-align: center;
  pointer-events: none;
}

.hint { margin: -0.25rem 0 0; color: var(--muted-foreground); font-size: 0.85rem; text-align: center }

.trial {
  display: flex;
  align-items: center;
  gap: 0.5rem 2rem;

  label { flex: 1 }
  dl { display: flex; gap: 1.25rem; margin: 0 }
  dl > div { min-width: 5rem }
  dt { color: var(--muted-foreground); font-size: 0.8rem; white-space: nowrap }
  dd { margin: 0; font-size: 1.3rem; font-weight: 650; font-variant-numeric: tabular-nums }
  .aside dd { color: var(--muted-foreground); font-weight: 400 }
}

.sidebar {
  overflow-y: auto;
  border-left: 1px solid var(--border);

  > section { display: grid; gap: 0.7rem; padding: 1rem 1.25rem }
  > section + section { border-top: 1px solid var(--border) }
  header { display: flex; align-items: baseline; gap: 1rem }
  header h2 { flex: 1 }
  h2 { margin: 0; font-size: 1rem }
  p { margin: 0; font-size: 0.875rem }
}

.presets {
  display: grid;
  grid-template-columns: repeat(8, 1fr);
  gap: 0.25rem;

  button {
    padding: 0.2rem;
    border: 1px solid var(--border);
    border-radius: 8px;
    background: var(--paper);
  }

  button:hover { border-color: var(--paint) }
  svg { display: block; width: 100%; height: auto }
}

.pair {
  display: grid;
  grid-template-columns: 1fr 1fr;
  gap: 0.6rem 0.75rem;

  > *, select { min-width: 0 }

  /* It has a row to itself, so that the fields after it keep their columns. */
  .spacing { grid-column: 2 }
}

.paints {
  display: flex;
  align-items: center;
  gap: 0.6rem;

  span { margin-inline-end: 0.25rem; font-size: 0.875rem }
  button { width: 1.5rem; height: 1.5rem; border-radius: 50%; background: var(--swatch) }

  [aria-pressed="true"] {
    box-shadow: 0 0 0 2px var(--background), 0 0 0 4px var(--swatch);
  }
}

.milestones { display: grid; gap: 0.4rem; margin: 0; padding: 0 }

.milestone-row {
  display: grid;
  grid-template-columns: 7.5rem minmax(0, 1fr) auto;
  gap: 0.2rem 0.4rem;
  margin: 0;

  small { grid-column: 1 / -1 }
}

.toolbar, .toolbar .selection {
  display: flex;
  flex-wrap: wrap;
  align-items: center;
  gap: 0.4rem;
}

.toolbar > [aria-pressed="true"] {
  background: color-mix(in srgb, var(--handle) 16%, transparent);
  color: light-dark(var(--handle), #9cc1ff);
}

.toolbar .selection { margin-inline-start: auto; gap: 0; outline: none }

.verdict {
  --tone: #d98a00;

  display: grid;
  gap: 0.35rem;
  padding: 0.6rem 0.75rem;
  border-radius: 8px;
  background: color-mix(in srgb, var(--tone) 13%, transparent);
  font-size: 0.875rem;

  &.clear { --tone: #23a06b }
  p { display: flex; gap: 0.5rem }
  p:first-child { font-weight: 600 }
  svg { flex: none; margin-top: 0.15rem }
  ul { margin: 0; padding: 0; font-variant-numeric: tabular-nums }
  li { display: flex; flex-wrap: wrap; justify-content: space-between; gap: 0 0.5rem; margin: 0 }
}

.rises {
  margin: 0;

  svg { display: block; width: 100%; overflow: visible }
  text { fill: var(--muted-foreground); font-size: 10px }
  rect { fill: #d98a00; opacity: 0.2 }
  path { fill: none; stroke: var(--foreground); stroke-width: 1.5; stroke-linejoin: round }
  figcaption { display: flex; justify-content: space-between; margin-top: 0.2rem; font-size: 0.75rem }
}
