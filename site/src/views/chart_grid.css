line { stroke: var(--border) }
text { fill: var(--muted-foreground); font-size: 13px; text-anchor: middle }
.chance-tick { text-anchor: end; dominant-baseline: central }

/* The drawing shrinks on a phone, so its text has to grow. */
@media (width < 34rem) {
  text { font-size: 17px }
}
