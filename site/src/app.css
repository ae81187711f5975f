.panels {
  display: grid;
  grid-template-columns: minmax(0, 1fr);
  gap: 1rem;
  max-width: var(--page-width);
  margin-inline: auto;
  padding: 1rem var(--gutter) 2rem;
}

@media (width >= 68rem) {
  .panels { grid-template-columns: minmax(0, 4fr) minmax(0, 3fr) }
}

.toolbar {
  display: flex;
  flex-wrap: wrap;
  grid-column: 1 / -1;
  align-items: center;
  justify-content: space-between;
  gap: 0.5rem 1rem;
}
