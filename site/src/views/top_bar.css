.top-bar {
  position: sticky;
  top: 0;
  z-index: 20;
  background: var(--night);
  color: #fff;
}

.contents {
  display: flex;
  align-items: center;
  gap: clamp(0.5rem, 2.5vw, 2rem);
  max-width: var(--page-width);
  height: var(--bar-height);
  margin-inline: auto;
  padding-inline: var(--gutter);
}

.title { display: flex; flex: 1; align-items: center; gap: 0.75rem }

/* Enlarged text grows only as far as the bar has room for. */
h1 { margin: 0; color: inherit; font-size: min(1.4rem, 32px); line-height: 1.1 }

dl { display: flex; gap: clamp(0.75rem, 2.5vw, 2rem); margin: 0; white-space: nowrap }
dt { color: #b9c9d9; font-size: min(0.75rem, 16px); line-height: 1.3; font-weight: 400 }

dd {
  margin: 0;
  font-size: min(1.4rem, 32px);
  font-weight: 650;
  font-variant-numeric: tabular-nums;
  line-height: 1.2;
}

dd small { color: #b9c9d9; font-size: min(0.8rem, 3.6vw, 18px); font-weight: 400 }
.outside dt, .outside dd { color: #ffd479 }

/* On a phone the figures need the whole bar, so the title is left to screen readers. */
@media (width < 46rem) {
  .title { position: absolute; width: 1px; height: 1px; overflow: hidden; clip-path: inset(50%) }
  .contents { padding-inline: min(var(--gutter), 3.5vw) }
  dl { flex: 1; justify-content: space-between; gap: 2vw }
  dt { font-size: min(0.68rem, 3.2vw, 16px) }
  dd { font-size: min(1.2rem, 7vw, 32px) }
}

@media print {
  .top-bar { position: static; background: none }
  .contents { margin-bottom: 0.5rem; border-bottom: 1px solid }
  .top-bar, dt, dd small, .outside dt, .outside dd { color: #000 }
}
