.stepper {
  display: inline-flex;
  align-items: center;
  border: 1px solid var(--border);
  border-radius: var(--radius);
  background: var(--card);
}

button { touch-action: manipulation }
.count { min-width: 2.5ch; font-size: 1.05rem; font-variant-numeric: tabular-nums; text-align: center }
