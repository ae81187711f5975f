ul { display: grid; gap: 0.65rem; margin: 0; padding: 0; list-style: none }
li { display: grid; grid-template-columns: 1fr auto; gap: 0.15rem 1rem; margin: 0 }
li:first-child .label { font-weight: 700 }
b { font-variant-numeric: tabular-nums }

.bar {
  display: flex;
  grid-column: 1 / -1;
  height: 0.75rem;
  overflow: hidden;
  border-radius: 0.2rem;
  background: var(--secondary);
  print-color-adjust: exact;
}

.bar [data-area] { background: var(--area) }

.outside {
  margin-inline-start: auto;
  background: repeating-linear-gradient(135deg, #e0a92c 0 2px, transparent 2px 5px);
}
