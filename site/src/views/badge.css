.letter {
  display: inline-grid;
  flex: none;
  place-items: center;
  width: 1.6rem;
  height: 1.6rem;
  border-radius: 50%;
  background: var(--area);
  color: var(--card);
  font-size: 0.8rem;
  font-weight: 700;
  print-color-adjust: exact;
}
