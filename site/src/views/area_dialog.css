.fields { display: grid; grid-template-columns: 1fr 1fr; gap: 0 1rem }

/* Neighbors share their rows, for the words, the box, a mistake and the hint, however those wrap. */
.field { display: grid; grid-row: span 4; grid-template-rows: subgrid }
.field:last-child { grid-column: 1 / -1 }
.field:not(:last-child) .hint { margin-bottom: 1rem }
.field label { grid-row: span 2; grid-template-rows: subgrid; align-items: end }
.field :global(.field-error) { margin-top: 0.25rem }
.fields input { min-width: 0; width: 100% }
.alert { margin: 0 }
.row { justify-content: space-between }
.row .note { flex: 1 0 100%; margin: 0 }
.hint { grid-row: 4; margin-top: 0.25rem; color: var(--muted-foreground); line-height: 1.3 }
