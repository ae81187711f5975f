ol { display: grid; gap: 0.3rem; margin: 0; padding: 0; list-style: none }
li { display: flex; align-items: center; gap: 0.3rem; margin: 0 }
.team { flex: none; width: 3.75rem; color: var(--muted-foreground); font-size: 0.85rem }

.tile {
  display: flex;
  flex: 1;
  flex-wrap: wrap;
  align-items: center;
  place-content: center;
  gap: 0 0.3rem;
  min-width: 0;
  height: 2rem;
  border-radius: 0.35rem;
  background: var(--area);
  color: var(--card);
  font-size: 0.8rem;
  container-type: inline-size;
  print-color-adjust: exact;
}

.spent { background: color-mix(in srgb, var(--area) 14%, var(--card)); color: var(--foreground) }
.tick, .arrow { display: flex }
.walk { outline: 1.5px solid var(--area); outline-offset: -1.5px; color: var(--foreground) }
.walk:not(.spent) { background: none }
.free { border: 1px dashed var(--input); background: none }
.place { flex: 1 1 0; max-width: max-content; overflow: hidden; text-overflow: ellipsis; white-space: nowrap }
.crowded li { gap: 2px }

@container (width < 6.5rem) {
  .place { display: none }
}

/* In a narrow tile the marks go above the letter. */
@container (width < 3.25rem) {
  .tile :global(svg) { width: 0.55rem; height: 0.55rem; stroke-width: 3.5 }
  b { flex-basis: 100%; line-height: 1; text-align: center }
}
