#log:focus { outline: none }
ol { margin: 0; padding: 0; list-style: none }

li {
  display: flex;
  align-items: center;
  gap: 0.6rem;
  margin: 0;
  padding-block: 0.5rem;
  border-top: 1px solid var(--border);
}

.what { flex: 1; overflow-wrap: anywhere }
.effect { font-variant-numeric: tabular-nums; text-align: end; white-space: nowrap }
small, .who { display: block; color: var(--muted-foreground); font-size: 0.75rem }
.actions { display: flex; gap: 0.25rem }

@media (width < 30rem) {
  .actions { flex-direction: column }
}
