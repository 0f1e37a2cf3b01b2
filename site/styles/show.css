.show {
  --paper: #1a1426;
  --ink: #fff6e9;
  --soft-ink: #a79dbb;
  --bright: color-mix(in srgb, var(--paint) 60%, white);

  position: relative;
  display: grid;
  grid-template: minmax(0, 1fr) / minmax(0, 1fr) minmax(21rem, 30%);
  align-items: center;
  height: 100%;
  padding: 1.5rem 2.5rem 1.5rem 1rem;
  overflow: hidden;
  background: var(--paper);
  color: var(--ink);

  .picture { width: 100%; height: 100% }
  .blank { fill: #352b4b }
  .name { fill: var(--bright) }
}

.scoreboard {
  container-type: inline-size;

  h2 { margin: 0; font: 700 8.5cqw / 1.15 var(--font-heading); overflow-wrap: anywhere }
  p { margin: 0 }

  .raised {
    margin-top: 3cqw;
    color: var(--bright);
    font-size: min(19cqw, 165cqw / var(--letters));
    font-variant-numeric: tabular-nums;
    font-weight: 800;
    line-height: 1.1;
    white-space: nowrap;
  }

  .of-goal { color: var(--soft-ink); font-size: 6cqw }
  .landmarks { min-height: 18cqw; margin: 5cqw 0; font-size: 4.8cqw }
  .latest { display: flex; align-items: center; gap: 0.4em; color: var(--bright); font-weight: 600 }
  .latest svg { flex: none; width: 1.1em; height: 1.1em }
  .leave { position: absolute; opacity: 0.45 }
}

/* An audience can't scroll, so this fits the window. Only a phone is left to run on. */
@media screen and (min-width: 640px) {
  .app:has(.presenting) { height: 100dvh }

  .show.presenting {
    display: grid;
    grid-template-columns: minmax(0, 1fr) min(max(21rem, 30%), 35%, 65dvh);
    padding: 1.5rem 2.5rem 1.5rem 1rem;

    .picture { height: 100% }

    /* The words are sized by its width. If they're still too many, the announcements give way. */
    .scoreboard { position: relative; display: flex; flex-direction: column; max-height: calc(100% - 2rem); margin: 0 }
    .landmarks { overflow: hidden; overflow-wrap: anywhere }
    .leave { top: 100% }

    @media (max-width: 56rem) and (max-aspect-ratio: 4 / 5) {
      grid-template: minmax(0, 1fr) auto / minmax(0, 1fr);
      padding: 1rem;

      .scoreboard { width: 48dvh; max-height: 50dvh; margin: 0 auto 2rem }
    }
  }
}

.controls {
  display: grid;
  gap: 0.75rem;
  padding-top: 1.25rem;
  border-top: 1px solid #352b4b;

  form { display: grid; grid-template-columns: minmax(0, 1fr) auto; gap: 0.5rem; margin: 0 }
  form small { grid-column: 1 / -1 }
  .row { --gap: 0.25rem }
}

.confetti {
  position: absolute;
  inset: 0;
  overflow: hidden;
  pointer-events: none;

  i {
    position: absolute;
    top: -2rem;
    width: 0.7rem;
    height: 1.1rem;
    background: hsl(var(--hue) 85% 65%);
    animation: fall 2.4s ease-in;
  }
}

@keyframes fall {
  to { transform: translate(4rem, 110vh) rotate3d(1, 2, 1, 900deg) }
}

@media (prefers-reduced-motion: reduce) {
  .confetti { display: none }
}
