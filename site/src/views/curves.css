svg { display: block; width: 100%; max-width: 44rem; margin-inline: auto; overflow: visible; cursor: crosshair }
.pointer { stroke: var(--muted-foreground) }

polyline { fill: none; stroke: var(--area); stroke-linecap: round; stroke-linejoin: round }
.possible { stroke-width: 1.5; stroke-dasharray: 2 4 }
.planned { stroke-width: 3.5 }
.stop { fill: var(--area); stroke: var(--card); stroke-width: 2 }
.label { fill: var(--area) }

.letter {
  fill: var(--card);
  font-size: 12px;
  font-weight: 700;
  text-anchor: middle;
  dominant-baseline: central;
}

.readout { display: flex; flex-wrap: wrap; align-items: center; gap: 0.25rem 0.6rem; min-height: 2.75rem; margin-top: 0.75rem }
.reading { display: inline-flex; align-items: center; gap: 0.25rem; color: var(--foreground) }
.reading b { font-weight: 500; font-variant-numeric: tabular-nums }

/* An hour is read off only on the screen, where that takes the note's place. */
@media screen {
  .gives-way { display: none }
}

@media print {
  .pointer, .readout > span { display: none }
}
