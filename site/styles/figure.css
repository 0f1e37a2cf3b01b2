.figure {
  mask { mask-type: alpha }
  .ink { fill: none; stroke: var(--ink); stroke-width: var(--ink-width, 9); stroke-linejoin: round }
  .blank { fill: color-mix(in srgb, var(--paint) 15%, white) }
  .hole { fill: var(--paper) }
  .paint { fill: var(--paint) }
  #stripes { fill: var(--ink); fill-opacity: 0.17 }
  .mark { stroke: var(--ink); stroke-width: 1.5; opacity: 0.55 }
  .mark.milestone { stroke-width: 3; opacity: 0.9 }
}

.label {
  fill: var(--soft-ink);
  font-variant-numeric: tabular-nums;

  text { dominant-baseline: central; white-space: pre }
  .leader { fill: none; stroke: var(--soft-ink); stroke-width: 1.5; opacity: 0.45 }
  .amount { font-weight: 600 }

  &.reached, &.milestone { fill: var(--ink) }
  &.milestone .leader { stroke: var(--ink); stroke-width: 2; opacity: 0.8 }
  .name { fill: color-mix(in srgb, var(--paint) 55%, black) }
}

.thumbnail {
  fill: var(--paint);

  .hole { fill: var(--paper) }
}
