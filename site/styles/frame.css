.app {
  display: grid;
  grid-template: auto minmax(0, 1fr) / minmax(0, 1fr);
  height: 100dvh;
}

.app > main { grid-row: 2 }

.top-bar:not([hidden]) {
  display: flex;
  align-items: center;
  gap: 0.5rem 2rem;
  min-height: 3.5rem;
  padding: 0 1.25rem;
  border-bottom: 1px solid var(--border);

  h1 {
    display: flex;
    align-items: center;
    gap: 0.5rem;
    margin: 0;
    font-size: 1.3rem;
    white-space: nowrap;
  }

  h1 svg { color: var(--primary-text); fill: currentColor }
  .motto { flex: 1; margin: 0; color: var(--muted-foreground); font: italic 1rem var(--font-heading); text-align: end }
  .actions { display: flex; gap: 0.25rem; margin-inline-start: auto }
}

.top-bar [role="tablist"] { align-self: stretch; margin: 0; border: 0; box-shadow: none }
.top-bar [role="tab"] { height: auto }

.app > main > [role="tabpanel"] { height: 100%; margin: 0; padding: 0; overflow-y: auto }
.app .empty { margin: 3rem auto; max-width: 26rem }
