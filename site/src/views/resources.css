.resources { display: flex; flex-wrap: wrap; gap: 0.5rem 1.75rem }
.resources > div { display: flex; align-items: center; gap: 0.5rem }

@media (width < 46rem) {
  .resources { flex: 1 0 100%; justify-content: space-between; gap: 0.25rem }
  .resources > div { flex-direction: column; gap: 0.2rem; font-size: 0.8rem; text-align: center }
}
