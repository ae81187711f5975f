.panels {
  display: grid;
  grid-template-columns: minmax(0, 1fr);
  gap: 1rem;
  max-width: var(--page-width);
  margin-inline: auto;
  padding: 1rem var(--gutter) 2rem;
}

/* In one column, the charts come straight after the plan. */
.column { display: contents }
.column > :global(:first-child) { order: -1 }
.toolbar, .alert { order: -2; grid-column: 1 / -1; margin: 0 }

@media (width >= 76rem) {
  .panels { grid-template-columns: minmax(0, 4fr) minmax(0, 3fr) }
  .column { display: flex; flex-direction: column; gap: 1rem }
}

.toolbar {
  display: flex;
  flex-wrap: wrap;
  align-items: center;
  justify-content: space-between;
  gap: 0.5rem 1rem;
}

.alert p { margin: 0 }

/* On paper the page is a table, since a table's heading is repeated on each sheet, with room made for it.
   These also keep the page on the paper when a dialog is open, where the look would leave it out. */
@media print {
  .page { display: table; width: 100%; table-layout: fixed }
  .page > :global(.top-bar) { display: table-header-group; break-inside: avoid }
  main { display: table-row-group }
  .offer { display: none }
}
