ol { display: grid; gap: 0.3rem; margin: 0; padding: 0; list-style: none }
li { display: flex; align-items: center; gap: 0.3rem; margin: 0 }
.team { flex: none; width: 3.75rem; color: var(--muted-foreground); font-size: 0.85rem }

.tile {
  display: flex;
  flex: 1;
  align-items: center;
  justify-content: center;
  gap: 0.3rem;
  min-width: 0;
  height: 2rem;
  border-radius: 0.35rem;
  background: var(--area);
  color: var(--card);
  font-size: 0.8rem;
  container-type: inline-size;
  print-color-adjust: exact;
}

.spent { background: color-mix(in srgb, var(--area) 14%, var(--card)); color: var(--foreground) }
.free { border: 1px dashed var(--input); background: none }
.place { max-width: 70%; overflow: hidden; text-overflow: ellipsis; white-space: nowrap }
.crowded li { gap: 2px }

@container (width < 6.5rem) {
  .place { display: none }
}

@container (width < 2.75rem) {
  .tile :global(svg) { display: none }
}
