.tools { display: flex; gap: 0.25rem; margin-inline-start: auto }

@media print {
  .tools { display: none }
}
