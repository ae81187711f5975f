.tools { display: flex; flex-wrap: wrap; gap: 0.25rem; margin-inline-start: auto }

@media print {
  .tools { display: none }
}
