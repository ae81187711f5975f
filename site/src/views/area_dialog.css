.fields { display: grid; grid-template-columns: 1fr 1fr; align-items: start; gap: 1rem }
.fields input { min-width: 0; width: 100% }
.remove { margin-inline-end: auto }
.hint { display: block; margin-top: 0.25rem; color: var(--muted-foreground); line-height: 1.3 }
