/* The selection's buttons get a row of their own, so that the board doesn't jump as they change. */
@container stage (max-width: 48rem) {
  .toolbar .selection { justify-content: end; width: 100%; min-height: 2.25rem }
  .trial { flex-direction: column; align-items: stretch }
  .trial dl { justify-content: space-between; gap: 0.5rem }
  .trial dl > div { min-width: 0 }
}

@media screen and (max-width: 56rem) {
  .app { height: auto; min-height: 100dvh }
  .motto { display: none }
  .workshop { display: block; height: auto }
  .board { flex: none; aspect-ratio: var(--aspect) }
  .sidebar { border-top: 1px solid var(--border); border-left: 0 }

  .show { display: block; padding: 1rem }
  .show .picture { height: auto }
  .scoreboard { max-width: 30rem; margin: 1rem auto 2rem }
}

@media screen and (max-width: 40rem) {
  .app > .top-bar { flex-wrap: wrap; gap: 0; padding: 0.4rem 0.75rem 0 }
  .app > .top-bar h1 { min-height: 2.5rem; font-size: 1.15rem }
  .app > .top-bar .actions { gap: 0 }
  .top-bar [role="tablist"] { order: 1; width: 100%; min-height: 2.5rem }

  .stage, .guide { padding-inline: 0.75rem }
  .toolbar .segmented svg { display: none }
  .trial dd { font-size: 1.1rem }

  /* The zoom buttons go under the picture, where they don't cover its labels. */
  .board { aspect-ratio: auto; height: calc(100cqw / var(--aspect) + 4.5rem) }
}
