/* The dark strip along the bottom is the ground, on which the peaks' captions stand. */
.hero {
  overflow: hidden;
  background:
    linear-gradient(to top, var(--night) 2rem, transparent 2rem),
    linear-gradient(light-dark(#b9d8f0, #0d1b2e), light-dark(#e6f0f7, #22324f) 55%, light-dark(#fdebd3, #5a4450) 88%);
  print-color-adjust: exact;
}

.contents {
  display: grid;
  grid-template-columns: minmax(0, 1fr);
  align-items: end;
  max-width: var(--page-width);
  margin-inline: auto;
  padding-inline: var(--gutter);
}

.intro { align-self: center; padding-top: 1rem }
h2 { margin: 0; font-family: var(--font-heading); font-size: 1.9rem; line-height: 1.1 }
p { margin: 0.5rem 0 0.75rem; line-height: 1.4 }
button { border: 1px solid var(--input); background: var(--card) }
.title { margin-bottom: 0.25rem; font-size: 0.75rem; font-weight: 700; letter-spacing: 0.06em; text-transform: uppercase }
.scaled { display: block; margin-top: 0.25rem }

@media (width >= 46rem) {
  .title { display: none }
}

@media (width >= 56rem) {
  .contents { grid-template-columns: 21rem minmax(0, 1fr) }
  .intro { padding-block: 0.5rem 2.5rem }
}
